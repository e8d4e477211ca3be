// The mat, with one cord on it or a pair.
import ../game/rounds { Puzzle }
import ../game/words { caption }
import ../pictures/camera { close_up_after, whole_table }
import ../pictures/earphones { Earphones }
import ../pictures/scene { scene }
import ../shapes/point { Point }
import ../tangles/cord { Cord }

// In these windows, a picture of the whole table would have gaps less than three pixels wide.
const small_for_one = "(height < 34rem), (width < 22rem), (width < 46rem) and (height < 49rem)"

const small_for_two = "(height < 34rem), (width < 46rem), (width < 68rem) and (height < 45rem), "
  + "(orientation: portrait) and (height < 55rem)"

// `undone` is none while the question is open, and then nothing on the mat hints at the answer.
// `lifted` is how many frames were undone before the answer. The first screen's picture `is_demo`,
// so it keeps the cord's ends in view, and has no caption but the stamp.
pub view Mat(
  puzzle: Puzzle,
  undone: Int? = none,
  lifted: Int = 0,
  shows_twin: Bool = false,
  is_demo: Bool = false,
) {
  var is_small_for_one = Window.matches_media(small_for_one)
  var is_small_for_two = Window.matches_media(small_for_two)

  task follow_window {
    loop {
      await Window.wait_for(["resize"])
      @is_small_for_one = Window.matches_media(small_for_one)
      @is_small_for_two = Window.matches_media(small_for_two)
    }
  }

  <div class="mat" class.demo={is_demo} class.candidates={puzzle.is_pair and undone is none}>
    if puzzle.is_pair or shows_twin {
      ring = if undone is some(frames) { puzzle.twins.switched_spot(frames) } else { none }
      (first, second) = if puzzle.is_pair { ("A", "B") } else { ("Your cord", "Its twin") }
      <Place
        cord={puzzle.cord()}
        name={first}
        undone={undone}
        lifted={lifted}
        ring={ring}
        is_close_up={@is_small_for_two}
      />
      <Place
        cord={puzzle.twin()}
        name={second}
        undone={undone}
        lifted={lifted}
        ring={ring}
        is_close_up={@is_small_for_two}
      />
    } else {
      <Place
        cord={puzzle.cord()}
        name=""
        undone={undone}
        lifted={lifted}
        ring={none}
        is_close_up={@is_small_for_one and not is_demo}
      />
    }
  </div>
}

// How many frames it takes to pull everything on the mat taut.
pub fn frames_to_pull(puzzle: Puzzle, shows_twin: Bool = false) -> Int {
  own = puzzle.cord().last_frame()
  if puzzle.is_pair or shows_twin { max(own, puzzle.twin().last_frame()) } else { own }
}

view Place(cord: Cord, name: Str, undone: Int?, lifted: Int, ring: Point?, is_close_up: Bool) {
  live shown = scene(cord, undone else lifted, lifted: lifted)
  live lifted_so_far = min(undone else lifted, lifted)
  live first_shot = if is_close_up { close_up_after(cord, @lifted_so_far) } else { whole_table }

  <div
    class="place"
    class.close-up={is_close_up}
    class.pulled={undone is not none}
    class.taut={@shown.ending is not none}
    class.knotted={@shown.ending is some(:knot)}
  >
    <div class="labels">
      if name != "" { <b class="name">{name}</b> }
      if undone is some(frames) { <p class="caption">{caption(cord, frames)}</p> }
    </div>
    <div class="picture">
      <Earphones
        scene={@shown}
        label={if name == "" { "An earphone cord" } else { "Earphones: {name}" }}
        ring={ring}
        first_shot={@first_shot}
      />
    </div>
  </div>
}
