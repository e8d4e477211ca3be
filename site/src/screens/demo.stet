// The first screen's picture: a pair of twins that are pulled, and then tangled up again.
import ../frames { Stopwatch, frames_pulled, prefers_stillness }
import ../game/rounds { Puzzle }
import ../tangles/tangler { tangle }
import ./mat { Mat, frames_to_pull }

const rest = 1.8s

// Tangling up again goes this many times as fast as pulling.
const rewind_speed = 2

pub view Demo() {
  live twins = tangle(8, :coil, 8) else panic("this seed is known to give a tangle")
  var is_knotted = false
  var undone: Int? = none
  live puzzle = Puzzle { twins: @twins, is_knotted: @is_knotted, is_pair: false }

  fn play(is_pulling: Bool) {
    total = frames_to_pull(@puzzle)
    var watch = Stopwatch(), frames = 0
    while frames < total {
      frames = frames_pulled(watch.tick(await Window.next_frame()))
      if not is_pulling { frames *= rewind_speed }
      @undone = if is_pulling { min(frames, total) } else { max(total - frames, 0) }
    }
  }

  // Each twin is shown once, and then the picture keeps still.
  task show_both {
    if prefers_stillness() { return }
    for knotted in [false, true] {
      @is_knotted = knotted
      await sleep(rest)
      await play(true)
      await sleep(rest)
      await play(false)
      @undone = none
    }
  }

  <Mat puzzle={@puzzle} undone={if @undone == 0 { none } else { @undone }} is_demo={true}/>
}
