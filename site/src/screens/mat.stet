// The mat, with one cord on it or a pair.
import ../game/rounds { Puzzle }
import ../game/words { caption }
import ../pictures/camera { close_up, whole_table }
import ../pictures/earphones { Earphones }
import ../pictures/scene { scene }
import ../shapes/point { Point }
import ../tangles/cord { Cord }

// Two whole cords on such a screen would have gaps too small to see.
const small_screen = "(width < 46rem), (height < 32rem)"

// `undone` is none while the question is open, and then nothing on the mat hints at the answer.
pub view Mat(puzzle: Puzzle, undone: Int? = none, shows_twin: Bool = false) {
  var is_cramped = Window.matches_media(small_screen)

  task follow_window {
    loop {
      await Window.wait_for(["resize"])
      @is_cramped = Window.matches_media(small_screen)
    }
  }

  <div class="mat">
    if puzzle.is_pair or shows_twin {
      ring = if undone is some(frames) { puzzle.twins.switched_spot(frames) } else { none }
      (first, second) = if puzzle.is_pair { ("A", "B") } else { ("Your cord", "Its twin") }
      <Place
        cord={puzzle.cord()}
        name={first}
        undone={undone}
        ring={ring}
        is_close_up={@is_cramped}
      />
      <Place
        cord={puzzle.twin()}
        name={second}
        undone={undone}
        ring={ring}
        is_close_up={@is_cramped}
      />
    } else {
      <Place cord={puzzle.cord()} name="" undone={undone} ring={none} is_close_up={false}/>
    }
  </div>
}

// How many frames it takes to pull everything on the mat taut.
pub fn frames_to_pull(puzzle: Puzzle, shows_twin: Bool = false) -> Int {
  own = puzzle.cord().last_frame()
  if puzzle.is_pair or shows_twin { max(own, puzzle.twin().last_frame()) } else { own }
}

view Place(cord: Cord, name: Str, undone: Int?, ring: Point?, is_close_up: Bool) {
  live shown = scene(cord, undone else 0)
  live first_shot = if is_close_up { close_up(cord.shape()) } else { whole_table }

  <div
    class="place"
    class.taut={@shown.ending is not none}
    class.knotted={@shown.ending is some(:knot)}
  >
    if name != "" { <b class="name">{name}</b> }
    <div class="picture">
      <Earphones
        scene={@shown}
        label={if name == "" { "An earphone cord" } else { "Earphones: {name}" }}
        ring={ring}
        first_shot={@first_shot}
      />
    </div>
    if undone is some(frames) { <p class="caption">{caption(cord, frames)}</p> }
  </div>
}
