// Page tests of what lies over a cord once it's answered.
import test_tabs { BrowserTab, css }
import ./measuring { dots_in, holds, projection }
import ./playing { number_in, question_of, say, text_of }
import ./shapes/crossings { crossings }
import ./shapes/point { point }

with test_tabs

// A crossing's gaps end this far from its middle, and the ring's line this far from its own.
const crossing_reach = 20.0
const ring_reach = 34.0

pub fn expect_nothing_covered(tab: BrowserTab, place: Int) {
  within = ".place:nth-child({place})"
  drawn = projection(tab, place)
  var sights = crossings(dots_in(tab, place)).map(met => drawn.around(met.spot, crossing_reach))
  if tab.count(css("{within} .ring")) > 0 {
    middle = point(number_in(tab, "{within} .ring", "cx"), number_in(tab, "{within} .ring", "cy"))
    sights.push(drawn.around(middle, ring_reach))
  }

  mat = tab.bounding_box(css(within))
  expect sights.all(sight => holds(mat, sight))
  for label in tab.bounding_boxes(css("{within} .name, {within} .caption")) {
    expect holds(mat, label) and not sights.any(sight => sight.overlaps(label))
  }
}

test "with the slider at the start, the caption can be read and hides no crossing or ring" {
  set_time_limit(180s)
  (number, round, captions, windows) = each<(Int, Int, Str, List<(Int, Int)>)>(
    (38, 10, "11 crossings | 11 crossings", [(360, 640), (667, 375)]),
    (11, 11, "12 crossings", [(320, 568)]),
  )
  tab = question_of(number, round)
  say(tab, true)
  tab.click("Skip")
  tab.type("How far it's pulled", "0")
  for (width, height) in windows {
    tab.resize(width, height)
    expect text_of(tab, ".caption") == captions
    expect tab.count(css(".ring")) == if round == 10 { 2 } else { 0 }
    for place in 1..=tab.count(css(".place")) { expect_nothing_covered(tab, place) }
  }
}
