// Page tests of telling which cord of a pair is A, and which is B.
import test_tabs { BrowserTab, css }
import ./measuring { holds, projection, smallest_windows, tangle_in }
import ./playing { crossing_counts, open_cord, text_of }

with test_tabs

fn expect_name_readable(tab: BrowserTab, place: Int) {
  name = css(".place:nth-child({place}) .name")
  box = tab.bounding_box(name)
  expect holds(tab.bounding_box(css(".place:nth-child({place})")), box)

  // This fails if anything is on top of the name.
  tab.point_at(name, box.width / 2.0, box.height / 2.0)

  (drawn, tangle) = (projection(tab, place), tangle_in(tab, place))
  expect drawn.gap_pixels() >= 2.0 and not tangle.any(dot => drawn.around(dot, 20.0).overlaps(box))
}

test "both names can be read on a small phone, where a plug lies in their corner" {
  set_time_limit(120s)
  tab = open_cord(16, 12)
  for (width, height) in smallest_windows {
    tab.resize(width, height)
    expect text_of(tab, ".name") == "A | B" and crossing_counts(tab) == [12, 12]
    for place in 1..=2 { expect_name_readable(tab, place) }
  }

  tab.click("Cord A")
  tab.click("Skip")
  expect text_of(tab, "h2") == "Right! A is the knot."
}

test "when the cords are side by side, each one's button is under it" {
  tab = open_cord(16, 12)
  tab.resize(568, 320)
  for n, label in ["Cord A", "Cord B"] {
    (cord, button) = (tab.bounding_box(css(".place:nth-child({n + 1})")), tab.bounding_box(label))
    expect cord.x <= button.x and button.x + button.width <= cord.x + cord.width
  }
}
