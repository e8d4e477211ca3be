// Page tests of the warning that the browser couldn't save.
import test_tabs { BrowserTab, css, wait }
import ./measuring { holds, projection, smallest_windows, window_box }
import ./playing {
  go_on, leave, open_page, open_report, practice, say, start_game, text_of, wait_for_question,
}

with test_tabs

const warning = "Your changes couldn't be saved on this device."

// A plain click would scroll its target out from under the warning.
fn press_uncovered(tab: BrowserTab, target: Str) {
  wait(400ms)
  if tab.is_visible(warning) {
    expect not tab.bounding_box(css("*", text: warning)).overlaps(tab.bounding_box(target))
  }

  tab.click(target)
}

test "a game can be played on a small phone without dismissing the warning" {
  set_time_limit(120s)
  (width, height) = each(smallest_windows)
  tab = open_page("/?game=4242", is_storage_full: true, window: (width, height))
  tab.click("Play")
  wait_for_question(tab)
  tab.click("Knot")
  tab.click("Skip")
  expect text_of(tab, "h2") == "Wrong. It falls free." and tab.is_visible(warning)
  press_uncovered(tab, "Next cord")
  wait_for_question(tab)
  window = window_box(width, height)
  expect tab.bounding_boxes(css(".clock, .choice")).count(part => holds(window, part)) == 3
  press_uncovered(tab, "No knot")
  tab.click("Skip")
  expect text_of(tab, "h2") == "Right! It falls free."
  press_uncovered(tab, "Next cord")
  wait_for_question(tab)
  for _ in 3..6 {
    say(tab, true)
    go_on(tab)
  }

  expect projection(tab, 1).gap_pixels() >= 2.0 and projection(tab, 2).gap_pixels() >= 2.0
}

test "a link's verdict has the warning, which leaves the way back clear" {
  tab = open_page("/?game=77&round=7", is_storage_full: true, window: (320, 568))
  wait_for_question(tab)
  tab.click("Knot")
  tab.click("Skip")
  expect text_of(tab, "h2") == "Right! It's a knot." and tab.is_visible(warning)
  press_uncovered(tab, "Back to the start")
  expect tab.is_visible("Play")
}

test "the first verdict of practice has the warning, which leaves both buttons clear" {
  tab = open_page("/", is_storage_full: true, window: (320, 568))
  tab.click("Practice")
  practice(tab, "curls")
  tab.click("Knot")
  tab.click("Skip")
  expect tab.is_visible(warning)
  press_uncovered(tab, each("Next cord", "Stop practicing"))
  expect tab.count(css(".reveal")) == 0
}

test "each verdict has the warning just if its answer wasn't saved, and no question has it" {
  set_time_limit(120s)
  is_practice = each(false, true)
  tab = if is_practice { open_report() } else { start_game(4242) }
  if is_practice { practice(tab, "curls") }
  for is_full in [true, true, false, false] {
    expect not tab.is_visible(warning)
    tab.set_storage_full(is_full)
    say(tab, true)
    tab.click("Skip")
    expect tab.is_visible(warning) == is_full
    leave(tab)
    wait_for_question(tab)
  }
}

test "the report has the warning if practice is stopped before the verdict, or forgetting fails" {
  tab = open_report()
  tab.set_storage_full(true)
  expect not tab.is_visible(warning)
  if each(true, false) {
    practice(tab, "curls")
    tab.click("Knot")
    tab.click("Stop practicing")
  } else {
    tab.click("Forget my record")
    tab.click("Forget")
  }

  expect tab.is_visible(warning)
}
