// Page tests of the first screen.
import test_tabs { becomes_true, css, open_tab, wait }
import ./measuring { is_close_up }
import ./playing { open_page, shows_knot, text_of }

with test_tabs

test "the first screen pulls a free cord and then its knotted twin, and then rests" {
  tab = open_page("/")
  expect not shows_knot(tab)
  expect becomes_true(10s, () => text_of(tab, ".caption") == "No knot")
  expect becomes_true(20s, () => text_of(tab, ".caption") == "Knot")
  wait(10s)
  expect tab.count(css(".caption")) == 0 and tab.count(css(".bridge")) == 8 and shows_knot(tab)
}

test "the first screen shows the whole pair of earphones, even on a phone" {
  tab = open_tab("/")
  tab.resize(360, 640)
  expect not is_close_up(tab)
}

test "a link that names no real game is ignored" {
  tab = open_tab("/?game={each("0", "1000000", "cord", "")}")
  expect tab.count(css(".note")) == 0
  tab.click("Play")
  wait(400ms)
  expect tab.is_visible("No knot")
}
