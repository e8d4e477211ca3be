// The picture of a pair of earphones, at one moment of being pulled.
import ../shapes/crossings { crossings }
import ../shapes/point { Point }
import ../shapes/readable { cord_width }
import ./camera { View, whole_table, wide_view }
import ./drawing { drawing }
import ./scene { Scene }

// How far each end has gone by the time that the cord is taut. The view draws back to follow them.
const pull_distance = 80.0

// A crossing's gaps, and the ring's line, end this far from its middle.
const gap_reach = 20.0
const ring_reach = 34.0

// Whatever is outside the shot may be cut off or under a caption, so it keeps every crossing and
// the ring inside.
fn shot_of(scene: Scene, ring: Point?, first_shot: View) -> View {
  var shot = first_shot.toward(wide_view(pull_distance), scene.progress)
  for met in crossings(scene.beads) { shot = shot.holding(met.spot, gap_reach) }
  if ring is some(spot) { shot.holding(spot, ring_reach) } else { shot }
}

// `ring` marks a spot. The picture starts on `first_shot`, and draws back as the cord is pulled.
pub view Earphones(scene: Scene, label: Str, ring: Point? = none, first_shot: View = whole_table) {
  live lines = drawing(scene)
  live reach = pull_distance * scene.progress
  live shot = shot_of(scene, ring, first_shot)

  <svg
    class="earphones"
    viewBox="{@shot.corner.x} {@shot.corner.y} {@shot.size.x} {@shot.size.y}"
    role="img"
    aria-label={label}
  >
    plug = scene.beads[0]
    fork = scene.beads[scene.beads.size - 1]
    leads = "M{plug.x - @reach},{plug.y}h{@reach}M{fork.x},{fork.y}h{@reach}"
    if @lines.held is some(held) { <polyline class="held" points={held}/> }
    <path class="edge" stroke-width={scene.edge_width} d={leads}/>
    <polyline class="edge" stroke-width={scene.edge_width} points={@lines.whole}/>
    <path class="wire" stroke-width={cord_width} d={leads}/>
    <polyline class="wire whole" stroke-width={cord_width} points={@lines.whole}/>
    <g>
      for n, bridge in @lines.bridges key n {
        <g class="crossing">
          <polyline class="edge" stroke-width={scene.edge_width} points={bridge}/>
          <polyline class="wire bridge" stroke-width={cord_width} points={bridge}/>
        </g>
      }
    </g>
    if ring is some(spot) { <circle class="ring" cx={spot.x} cy={spot.y} r="31"/> }
    <Plug at={Point { ..plug, x: plug.x - @reach }}/>
    <Earbuds at={Point { ..fork, x: fork.x + @reach }}/>
  </svg>
}

view Plug(at: Point) {
  <g transform="translate({at.x} {at.y})">
    <path class="metal" d="M-54,-6h-30l-3,2l-5,-2l-6,4v4l6,4l5,-2l3,2h30z"/>
    <path class="band" d="M-65,-6v12M-75,-6v12"/>
    <rect class="soft" x="-14" y="-8.5" width="18" height="17" rx="4"/>
    <rect class="shell" x="-56" y="-12" width="46" height="24" rx="7"/>
  </g>
}

view Earbuds(at: Point) {
  <g transform="translate({at.x} {at.y})">
    for side in [-1, 1] {
      <g transform="scale(1 {side})">
        <path class="edge" stroke-width="17" d="M16,2C40,2 42,26 68,28"/>
        <path class="wire" stroke-width="7" d="M16,2C40,2 42,26 68,28"/>
        <ellipse class="tip" cx="124" cy="56" rx="13" ry="11"/>
        <path class="shell" d="M69,21h48a17,17 0 1 1 -15,14h-33a7,7 0 0 1 0,-14z"/>
        <path class="vent" d="M114,31h10"/>
      </g>
    }
    <rect class="soft" x="-4" y="-11" width="28" height="22" rx="7"/>
  </g>
}
