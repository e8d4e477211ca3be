// Page tests of a press that was meant for the screen before.
import test_tabs { BrowserTab, becomes_true, css, wait }
import ./playing { start_game, text_of }

with test_tabs

// Presses whatever is at this place in the window.
fn press_at(tab: BrowserTab, x: F64, y: F64) {
  tab.point_at(css("main"), x, y)
  tab.pointer_down()
  tab.pointer_up()
}

test "a click that's just too late doesn't skip the result" {
  tab = start_game(1)
  tab.set_reduced_motion(true)
  button = tab.bounding_box("No knot")
  expect becomes_true(11s, () => tab.is_visible(css(".reveal")))
  wait(150ms)
  press_at(tab, button.x + button.width / 2.0, button.y + button.height / 2.0)
  expect text_of(tab, "h2").starts_with("Too slow.")
}

test "none of the reveal's controls takes a press as soon as it appears" {
  set_time_limit(120s)
  tab = start_game(1)
  tab.set_reduced_motion(each(false, true))
  if each(false, true) { tab.click("Knot") }
  expect becomes_true(11s, () => tab.is_visible(css(".reveal")))
  (words, pulled) = (text_of(tab, "main"), tab.value(css("input")))
  tab.press("enter")
  for control in [".tools > :first-child", "input", ".tools > :last-child", ".exit"] {
    if tab.count(css(control)) == 0 { continue }
    box = tab.bounding_box(css(control))
    press_at(tab, box.x + box.width / 2.0, box.y + box.height / 2.0)
  }

  expect text_of(tab, "main") == words and tab.value(css("input")) == pulled

  // They do a moment later, and the focus is on the way forward.
  wait(400ms)
  tab.press("enter")
  expect text_of(tab, "main") != words
}
