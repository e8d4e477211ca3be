// A page test can't see colors, so this reads them from the style sheets. It's the quick check, and
// test/gaps.mjs looks at the real pixels.
const page_styles: [u8] = embed "../../style.css"
const picture_styles: [u8] = embed "earphones.css"

fn text_between(text: Str, start: Str, end: Str) -> Text {
  (_, some(rest)) = text.cut_text(start) else panic("there's no {start}")
  rest.cut_text(end).0
}

// The luminance of a class's stroke, from 0 for black to 1 for white, as WCAG defines it.
fn stroke_luminance(class: Str) -> F64 {
  rule = text_between(picture_styles.utf8_lossy(), "\n.{class} \{", "}")
  variable = text_between(rule, "stroke: var(", ")")
  hex = text_between(page_styles.utf8_lossy(), "{variable}: #", ";")
  expect hex.size == 6
  0.2126 * brightness(hex[0..2]) + 0.7152 * brightness(hex[2..4]) + 0.0722 * brightness(hex[4..6])
}

fn brightness(hex: Str) -> F64 {
  level = F64(hex.parse_digits(16) else panic("{hex} isn't a number")) / 255.0
  if level <= 0.04045 { level / 12.92 } else { ((level + 0.055) / 1.055).pow(2.4) }
}

test "the edge that cuts a gap is far darker than the cord" {
  contrast = (stroke_luminance("wire") + 0.05) / (stroke_luminance("edge") + 0.05)
  expect contrast >= 7.0
}
