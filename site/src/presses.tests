// Page tests of a press that was meant for the screen before.
import test_tabs { BrowserTab, becomes_true, css, wait }
import ./playing { open_cord, practice_at, question_of, start_game, text_of }

with test_tabs

// Presses whatever is at this place in the window.
fn press_at(tab: BrowserTab, x: F64, y: F64) {
  tab.point_at(css("main"), x, y)
  tab.pointer_down()
  tab.pointer_up()
}

test "a double click on Next cord doesn't answer the next question" {
  tab = start_game(1)
  tab.click("Knot")
  wait(8s)
  tab.click("Next cord")
  wait(150ms)
  tab.click("No knot")
  expect tab.is_visible("Will it pull into a knot?")
}

test "a click that's just too late doesn't skip the result" {
  tab = start_game(1)
  tab.set_reduced_motion(true)
  button = tab.bounding_box("No knot")
  expect becomes_true(11s, () => tab.is_visible(css(".reveal")))
  wait(150ms)
  press_at(tab, button.x + button.width / 2.0, button.y + button.height / 2.0)
  expect text_of(tab, "h2").starts_with("Too slow.")
}

test "none of the reveal's controls takes a press as soon as it appears" {
  set_time_limit(120s)
  tab = start_game(1)
  tab.set_reduced_motion(each(false, true))
  if each(false, true) { tab.click("Knot") }
  expect becomes_true(11s, () => tab.is_visible(css(".reveal")))
  (words, pulled) = (text_of(tab, "main"), tab.value(css("input")))
  tab.press("enter")
  for control in [".tools > :first-child", "input", ".tools > :last-child", ".exit"] {
    if tab.count(css(control)) == 0 { continue }
    box = tab.bounding_box(css(control))
    press_at(tab, box.x + box.width / 2.0, box.y + box.height / 2.0)
  }

  expect text_of(tab, "main") == words and tab.value(css("input")) == pulled

  // They do a moment later, and the focus is on the way forward.
  wait(400ms)
  tab.press("enter")
  expect text_of(tab, "main") != words
}

// Answers, and then presses a key twice during the pull. Returns the verdict that's left to read.
fn verdict_after_two_presses(tab: BrowserTab, answer: Str, key: Str) -> Text {
  tab.press(answer)
  wait(1s)
  expect tab.is_focused("Skip")
  tab.press(key)
  wait(150ms)
  tab.press(key)
  wait(2s)
  text_of(tab, "h2:is(.right, .wrong)")
}

test "a second press that's meant for Skip leaves the verdict, and a third goes on" {
  tab = start_game(77)
  key = each("enter", "space")
  expect verdict_after_two_presses(tab, "k", key) == "Right! It's a knot."
  tab.press(key)
  expect tab.is_visible("Will it pull into a knot?")
  expect tab.attribute(css(".progress"), "aria-label") == "Round 2 of 12"
}

test "two presses leave the verdict of a last round, a link and a practice cord too" {
  set_time_limit(120s)
  exit = each("See how you did", "Back to the start", "Next cord")
  (tab, answer) = match exit {
    "See how you did" => (question_of(77, 12), "a")
    "Back to the start" => (open_cord(77, 1), "k")
    else => (practice_at(:curl, 1), "k")
  }

  expect verdict_after_two_presses(tab, answer, "enter") != "" and tab.is_focused(exit)
}

test "a press just as the pull ends by itself leaves the verdict" {
  tab = start_game(77)
  tab.press("k")
  expect becomes_true(10s, () => tab.is_visible("Right! It's a knot."))
  wait(50ms)
  tab.press("enter")
  wait(2s)
  expect tab.is_visible("Right! It's a knot.")
}

test "stopping practice takes a press as soon as there's a verdict" {
  tab = practice_at(:curl, 1)
  tab.click("Knot")
  tab.click("Skip")
  wait(50ms)
  tab.press_in("Stop practicing", "enter")
  expect tab.is_visible(css(".report"))
}

type Ending = by_itself | skipped | dragged | without_motion
type Press = enter | space | pointer

// Answers, and returns at the moment that the verdict appears.
fn reach_verdict(tab: BrowserTab, ending: Ending) {
  tab.set_reduced_motion(ending == :without_motion)
  tab.press("k")
  match ending {
    :by_itself => expect becomes_true(10s, () => tab.is_visible(css(".exit")))
    :skipped => tab.click("Skip")
    :dragged => {
      wait(1s)
      tab.type("How far it's pulled", "1")
    }
    :without_motion => {}
  }
}

test "however a pull ends, a press leaves just if it begins 350 ms or more after the verdict" {
  set_time_limit(240s)
  tab = open_cord(77, 1)
  (ending, press) = (each(Ending.all), each(Press.all))
  (delay, is_held) = each((0ms, false), (340ms, false), (340ms, true), (360ms, false))
  reach_verdict(tab, ending)

  // The slider keeps the focus, for whoever is moving it by its keys.
  if ending == :dragged { tab.focus("Back to the start") }
  expect tab.is_focused("Back to the start")
  wait(delay)
  if press == :pointer {
    tab.hover("Back to the start")
    tab.pointer_down()
    if is_held { wait(1s) }
    tab.pointer_up()
  } else {
    tab.key_down(press.name)
    if is_held {
      wait(1s)
      tab.key_repeat(press.name)
    }

    tab.key_up(press.name)
  }

  // A press that was dropped doesn't take effect later, or spoil the next one.
  wait(2s)
  expect tab.is_visible("Right! It's a knot.") == (delay < 350ms)
  if delay < 350ms { tab.press("enter") }
  expect tab.is_visible("Play")
}

test "a key that's held down on Skip doesn't go on to leave the verdict" {
  tab = start_game(77)

  // Only Chromium lets a held Space press whatever gets the focus, and this takes the test there.
  _ = tab.bounding_box(css("main"))
  key = each("enter", "space")
  tab.press("k")
  wait(1s)
  tab.key_down(key)
  for _ in 1..=20 {
    wait(300ms)
    tab.key_repeat(key)
  }

  tab.key_up(key)
  expect tab.is_visible("Right! It's a knot.") and tab.is_focused("Next cord")
}
