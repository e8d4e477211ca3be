// The picture of a pair of earphones, at one moment of being pulled.
import ../shapes/point { Point }
import ../shapes/readable { cord_width, gap_width }
import ../tangles/cord { Cord }
import ../tangles/motion { frames_per_motion }
import ./camera { close_up, wide_view }
import ./drawing { drawing }

// How far each end has gone by the time that the cord is taut. The view draws back to follow them.
const pull_distance = 80.0

// `undone` is how many frames of the tangling have been played backward. `ring` marks a spot. A
// close-up starts on the tangle alone, and draws back as it's pulled.
pub view Earphones(
  cord: Cord,
  label: Str,
  undone: Int = 0,
  ring: Point? = none,
  is_close_up: Bool = false,
) {
  live frame = cord.frame_after(undone)
  live still = cord.still(@frame)
  live lines = drawing(@still)
  live progress = 1.0 - F64(@frame) / F64(cord.last_frame())
  live reach = pull_distance * @progress
  live first_shot = if is_close_up { close_up(cord.shape()) } else { wide_view(0.0) }
  live shot = @first_shot.toward(wide_view(pull_distance), @progress)

  // The gaps close up a little as a knot bites.
  live slack = if cord.history.is_knotted() {
    min(F64(@frame) / F64(frames_per_motion), 1.0)
  } else {
    1.0
  }

  live edge_width = cord_width + gap_width * (1.0 + @slack)

  <svg
    class="earphones"
    viewBox="{@shot.corner.x} {@shot.corner.y} {@shot.size.x} {@shot.size.y}"
    role="img"
    aria-label={label}
  >
    plug = @still.beads[0]
    fork = @still.beads[@still.beads.size - 1]
    leads = "M{plug.x - @reach},{plug.y}h{@reach}M{fork.x},{fork.y}h{@reach}"
    if undone > 0 and @frame > 0 and @still.grip.end > 0 {
      <polyline class="held" points={@lines.held}/>
    }
    <path class="edge" stroke-width={@edge_width} d={leads}/>
    <polyline class="edge" stroke-width={@edge_width} points={@lines.whole}/>
    <path class="wire" stroke-width={cord_width} d={leads}/>
    <polyline class="wire whole" stroke-width={cord_width} points={@lines.whole}/>
    <g>
      for n, bridge in @lines.bridges key n {
        <g class="crossing">
          <polyline class="edge" stroke-width={@edge_width} points={bridge}/>
          <polyline class="wire bridge" stroke-width={cord_width} points={bridge}/>
        </g>
      }
    </g>
    if ring is some(spot) { <circle class="ring" cx={spot.x} cy={spot.y} r="31"/> }
    <Plug at={Point { ..plug, x: plug.x - @reach }}/>
    <Earbuds at={Point { ..fork, x: fork.x + @reach }}/>
  </svg>
}

view Plug(at: Point) {
  <g transform="translate({at.x} {at.y})">
    <path class="metal" d="M-54,-6h-30l-3,2l-5,-2l-6,4v4l6,4l5,-2l3,2h30z"/>
    <path class="band" d="M-65,-6v12M-75,-6v12"/>
    <rect class="soft" x="-14" y="-8.5" width="18" height="17" rx="4"/>
    <rect class="shell" x="-56" y="-12" width="46" height="24" rx="7"/>
  </g>
}

view Earbuds(at: Point) {
  <g transform="translate({at.x} {at.y})">
    for side in [-1, 1] {
      <g transform="scale(1 {side})">
        <path class="edge" stroke-width="17" d="M16,2C40,2 42,26 68,28"/>
        <path class="wire" stroke-width="7" d="M16,2C40,2 42,26 68,28"/>
        <ellipse class="tip" cx="124" cy="56" rx="13" ry="11"/>
        <path class="shell" d="M69,21h48a17,17 0 1 1 -15,14h-33a7,7 0 0 1 0,-14z"/>
        <path class="vent" d="M114,31h10"/>
      </g>
    }
    <rect class="soft" x="-4" y="-11" width="28" height="22" rx="7"/>
  </g>
}
