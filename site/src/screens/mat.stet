// The mat, with one cord on it or a pair.
import ../game/rounds { Puzzle }
import ../game/words { caption }
import ../pictures/camera { close_up_after, whole_table }
import ../pictures/earphones { Earphones }
import ../pictures/scene { scene }
import ../shapes/point { Point }
import ../tangles/cord { Cord }

// In these windows, a picture of the whole table would have gaps less than three pixels wide.
const small_for_one = "(height < 34rem), (width < 22rem), (width < 46rem) and (height < 49rem)"

const small_for_two = "(height < 34rem), (width < 46rem), (width < 68rem) and (height < 45rem), "
  + "(orientation: portrait) and (height < 55rem)"

// What a cord is on the mat as. Only one that lies beside another needs a title.
table Role | title: Str? | is_twin: Bool {
  lone     | none        | false
  cord_a   | "A"         | false
  cord_b   | "B"         | true
  own      | "Your cord" | false
  twin     | "Its twin"  | true
}

table roles_on_mat(is_pair: Bool, shows_twin: Bool) -> List<Role> {
  true  | _     => [:cord_a, :cord_b]
  false | true  => [:own, :twin]
  false | false => [:lone]
}

// `undone` is none while the question is open, and then nothing on the mat hints at the answer.
// `lifted` is how many frames were undone before the answer. The first screen's picture `is_demo`,
// so it keeps the cord's ends in view, and has no caption but the stamp.
pub view Mat(
  puzzle: Puzzle,
  undone: Int? = none,
  lifted: Int = 0,
  shows_twin: Bool = false,
  is_demo: Bool = false,
) {
  var is_small_for_one = Window.matches_media(small_for_one)
  var is_small_for_two = Window.matches_media(small_for_two)

  task follow_window {
    loop {
      await Window.wait_for(["resize"])
      @is_small_for_one = Window.matches_media(small_for_one)
      @is_small_for_two = Window.matches_media(small_for_two)
    }
  }

  <div class="mat" class.demo={is_demo} class.candidates={puzzle.is_pair and undone is none}>
    has_two = puzzle.is_pair or shows_twin
    ring = if has_two and undone is some(frames) {
      puzzle.twins.switched_spot(frames)
    } else {
      none
    }
    is_close_up = if has_two { @is_small_for_two } else { @is_small_for_one and not is_demo }
    for role in roles_on_mat(puzzle.is_pair, shows_twin) key role.name {
      <Place
        cord={if role.is_twin { puzzle.twin() } else { puzzle.cord() }}
        role={role}
        undone={undone}
        lifted={lifted}
        ring={ring}
        is_close_up={is_close_up}
      />
    }
  </div>
}

// How many frames it takes to pull everything on the mat taut.
pub fn frames_to_pull(puzzle: Puzzle, shows_twin: Bool = false) -> Int {
  own = puzzle.cord().last_frame()
  if puzzle.is_pair or shows_twin { max(own, puzzle.twin().last_frame()) } else { own }
}

view Place(cord: Cord, role: Role, undone: Int?, lifted: Int, ring: Point?, is_close_up: Bool) {
  live shown = scene(cord, undone else lifted, lifted: lifted)
  live lifted_so_far = min(undone else lifted, lifted)
  live first_shot = if is_close_up { close_up_after(cord, @lifted_so_far) } else { whole_table }

  <div
    class="place"
    class.close-up={is_close_up}
    class.pulled={undone is not none}
    class.taut={@shown.ending is not none}
    class.knotted={@shown.ending is some(:knot)}
  >
    <div class="labels">
      if role.title is some(title) { <b class="name">{title}</b> }
      if undone is some(frames) { <p class="caption">{caption(cord, frames)}</p> }
    </div>
    <div class="picture">
      <Earphones
        scene={@shown}
        label={if role.title is some(title) { "Earphones: {title}" } else { "An earphone cord" }}
        ring={ring}
        first_shot={@first_shot}
      />
    </div>
  </div>
}
