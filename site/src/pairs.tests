// Page tests of the rounds that show both twins. Round 6 is the first of them.
import test_tabs { css }
import ./pictures/reading { dots_of, passes_drawn }
import ./playing { bridges_of, number_in, points_of, question_of, shows_knot, text_of }
import ./shapes/crossings { silhouette }
import ./shapes/curve { place }
import ./shapes/point { point }

with test_tabs

test "a pair has one shape and one knot, and the keys A and B pick a cord" {
  tab = question_of(3, 6)
  expect text_of(tab, "h2") == "Near twins. Which is the knot?"
  expect points_of(tab, ".place:first-child .whole") == points_of(tab, ".place:last-child .whole")
  expect not shows_knot(tab, place: 1) and shows_knot(tab, place: 2)
  (key, verdict) = each(("a", "Wrong. B is the knot."), ("b", "Right! B is the knot."))
  tab.press("k")
  tab.press(key)
  tab.click("Skip")
  expect text_of(tab, "h2") == verdict
}

test "once a pair is answered, the one crossing that differs is ringed" {
  tab = question_of(4, 6)
  expect tab.count(css(".ring")) == 0
  whole = points_of(tab, ".place:first-child .whole")
  (one, other) = (passes_drawn(whole, bridges_of(tab, 1)), passes_drawn(whole, bridges_of(tab, 2)))
  [at, _] = List.filled_by(one.size, n => n).filter(n => one[n] != other[n]) else {
    panic("they should differ at the two passes of one crossing")
  }

  tab.click("Cord A")
  ring = ".place:first-child .ring"
  middle = point(number_in(tab, ring, "cx"), number_in(tab, ring, "cy"))
  dots = dots_of(whole)
  expect middle.distance(place(dots, silhouette(dots).places[at])) < 5.0
}
