// Page tests of pulling a cord once it's answered.
import test_tabs { css, wait }
import ./pictures/reading { dots_of }
import ./playing { open_cord, points_of, say, shows_knot, start_game, text_of }

with test_tabs

test "nothing gives the result away until the cord has been pulled" {
  tab = start_game(3, "Play with no clock")
  expect tab.count(css(".caption, .ring, .held")) == 0
  is_knot = shows_knot(tab)
  say(tab, is_knot)
  wait(1s)
  expect tab.has_text(css("h2"), "Pulling…") and tab.count(css(".held")) == 1
  expect text_of(tab, ".score") == "0 points" and tab.count(css(".pip.right")) == 0
  expect tab.count(css(".exit")) == 0 and tab.is_disabled("Show its twin")
  wait(6s)
  expect text_of(tab, "h2") == if is_knot { "Right! It's a knot." } else { "Right! It falls free." }
  expect text_of(tab, ".score") == "100 points" and tab.count(css(".pip.right")) == 1
  expect tab.is_focused("Next cord")
}

test "a cord and its twin end up one straight and one knotted, as their stamps say" {
  tab = start_game(each(1..=4))
  is_knot = shows_knot(tab)
  tab.click("Knot")
  tab.click("Skip")
  tab.click("Show its twin")
  expect (shows_knot(tab, place: 1), shows_knot(tab, place: 2)) == (is_knot, not is_knot)
  wait(8s)
  (knotted, free) = if is_knot { (1, 2) } else { (2, 1) }
  expect text_of(tab, ".caption") == if is_knot { "Knot | No knot" } else { "No knot | Knot" }
  expect text_of(tab, ".knotted .caption") == "Knot"
  expect tab.count(css(".place:nth-child({knotted}) .bridge")) == 3
  expect tab.count(css(".place:nth-child({free}) .bridge")) == 0
  expect dots_of(points_of(tab, ".place:nth-child({free}) .whole")).all(dot => dot.y == 320.0)
}

test "the slider stops the pull, and goes back to the tangle that was asked about" {
  tab = start_game(1)
  asked = points_of(tab, ".whole")
  tab.click("Knot")
  wait(1.5s)
  expect points_of(tab, ".whole") != asked
  tab.type("How far it's pulled", "0")
  wait(5s)
  expect points_of(tab, ".whole") == asked and text_of(tab, ".caption") == "4 crossings"
  expect tab.is_focused("How far it's pulled") and tab.is_visible("Next cord")
  tab.type("How far it's pulled", "42")
  expect text_of(tab, ".caption") == "3 crossings · untwisted a curl"
  expect tab.count(css(".bridge")) == 3
}

test "pulling again doesn't score again" {
  tab = start_game(1, "Play with no clock")
  say(tab, shows_knot(tab))
  tab.click("Skip")
  tab.click("Pull again")
  expect text_of(tab, ".caption") == "4 crossings"
  wait(8s)
  expect tab.count(css(".taut")) == 1 and text_of(tab, ".score") == "100 points"
}

test "someone who prefers less motion gets the result at once" {
  tab = start_game(1)
  tab.set_reduced_motion(true)
  tab.click("Knot")
  expect tab.count(css(".taut")) == 1 and tab.is_visible("Next cord")
}

test "at every place of the slider, the caption says what has been undone" {
  tab = open_cord(77, 1)
  tab.press("k")
  tab.click("Skip")
  slider = "How far it's pulled"
  expect tab.attribute(slider, "min") == "0" and tab.attribute(slider, "max") == "126"
  for frames in 0..=126 {
    tab.type(slider, "{frames}")
    expect text_of(tab, ".caption") == match frames {
      0..=29 => "4 crossings"
      30..=84 => "3 crossings · untwisted a curl"
      85..=125 => "3 crossings · tightening"
      else => "Knot"
    }
  }
}
