import ../game/rounds { GameNumber, Round, deal }
import ./camera { close_up }
import ./scene { scene }

// A page test can't see colors, so this reads them from the style sheets. It's the quick check, and
// test/gaps.mjs looks at the real pixels.
const page_styles: [u8] = embed "../../style.css"
const picture_styles: [u8] = embed "earphones.css"

fn text_between(text: Str, start: Str, end: Str) -> Text {
  (_, some(rest)) = text.cut_text(start) else panic("there's no {start}")
  rest.cut_text(end).0
}

// The luminance of a class's stroke, from 0 for black to 1 for white, as WCAG defines it.
fn stroke_luminance(class: Str) -> F64 {
  rule = text_between(picture_styles.utf8_lossy(), "\n.{class} \{", "}")
  variable = text_between(rule, "stroke: var(", ")")
  hex = text_between(page_styles.utf8_lossy(), "{variable}: #", ";")
  expect hex.size == 6
  0.2126 * brightness(hex[0..2]) + 0.7152 * brightness(hex[2..4]) + 0.0722 * brightness(hex[4..6])
}

fn brightness(hex: Str) -> F64 {
  level = F64(hex.parse_digits(16) else panic("{hex} isn't a number")) / 255.0
  if level <= 0.04045 { level / 12.92 } else { ((level + 0.055) / 1.055).pow(2.4) }
}

test "the edge that cuts a gap is far darker than the cord" {
  contrast = (stroke_luminance("wire") + 0.05) / (stroke_luminance("edge") + 0.05)
  expect contrast >= 7.0
}

fn expect_in_shot(shot: View, spot: Point, reach: F64) {
  inside = spot.minus(shot.corner)
  room = min(min(inside.x, shot.size.x - inside.x), min(inside.y, shot.size.y - inside.y))
  expect room >= reach - 1e-9
}

test "in any game, every crossing and the ring are in the shot all through the pull" (
  number: GameNumber,
  round: Round,
) {
  set_time_limit(120s)
  puzzle = deal(number, round)
  for cord in [puzzle.cord(), puzzle.twin()] {
    near = close_up(cord.shape())
    for undone in 0..=cord.last_frame() by 3 {
      (shown, ring) = (scene(cord, undone), puzzle.twins.switched_spot(undone))
      shot = shot_of(shown, ring, near)
      for met in crossings(shown.beads) { expect_in_shot(shot, met.spot, 20.0) }
      if ring is some(spot) { expect_in_shot(shot, spot, 34.0) }
    }

    // A question's shot is no wider than its close-up, which is what the styles leave room for.
    expect shot_of(scene(cord, 0), none, near).size.distance(near.size) < 1e-9
  }
}
