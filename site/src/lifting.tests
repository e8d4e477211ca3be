// Page tests of lifting a loop in practice.
import test_tabs { BrowserTab, becomes_true, css, wait }
import ./playing {
  answer_cord, crossing_counts, leave, lift, points_of, practice_at, say, shows_knot, text_of,
  wait_for_question,
}
import ./saved_text { levels_slot }

with test_tabs

const uncounted = "You lifted a loop, so this one doesn't count."

fn picture_of(tab: BrowserTab) -> (Text, Text?) {
  (points_of(tab, ".whole"), tab.attribute(css(".place svg"), "viewBox"))
}

test "after a lift, a right answer doesn't count and a wrong one does" {
  set_time_limit(120s)
  tab = practice_at(:curl, 3)
  for _ in 1..=2 { _ = answer_cord(tab, true) }
  (tangle, is_knot) = (picture_of(tab), shows_knot(tab))
  var crossings = 6
  while tab.is_enabled("Lift a loop") {
    expect crossing_counts(tab) == [crossings]
    lift(tab)
    crossings -= 1
    expect shows_knot(tab) == is_knot and tab.count(css(".reveal, .caption, .ring, .held")) == 0
  }

  tab.press("l")
  wait(1.2s)
  expect crossing_counts(tab) == [crossings] and 3 <= crossings <= 5
  say(tab, is_knot)
  tab.click("Skip")
  expect text_of(tab, ".news") == uncounted and text_of(tab, "h1") == "Curls · level 3 · 2 of 3"
  tab.type("How far it's pulled", "0")
  expect picture_of(tab) == tangle and text_of(tab, ".caption") == "6 crossings"

  leave(tab)
  wait_for_question(tab)
  expect answer_cord(tab, true) == "Up to level 4."
  is_next_knot = shows_knot(tab)
  tab.click("Lift a loop")
  wait(500ms)
  expect tab.count(css(".held")) == 1
  say(tab, not is_next_knot)
  expect becomes_true(15s, () => text_of(tab, ".news") == "Back to level 3.")
}

test "a lift has begun as soon as it's pressed, and then a right answer saves no level" {
  tab = practice_at(:curl, 1)
  elsewhere = `{"standings":[["curl",{"level":4,"is_mastered":false}]]}`
  tab.store(:local, levels_slot, elsewhere)
  is_knot = shows_knot(tab)
  tab.press(each("l", "L"))
  tab.press(if is_knot { "k" } else { "n" })
  tab.click("Skip")
  expect text_of(tab, ".news") == uncounted and tab.stored(:local, levels_slot) == elsewhere
}

test "a twist unwinds by one crossing, and a press during a lift is ignored" {
  tab = practice_at(:twist, 1)
  tab.press("l")
  wait(500ms)
  tab.press("l")
  tab.click("Lift a loop")
  wait(5s)
  expect crossing_counts(tab) == [4]
  tab.press("l")
  wait(5s)
  expect crossing_counts(tab) == [3] and tab.is_disabled("Lift a loop")
}

test "a press that was meant for the screen before lifts nothing" {
  tab = practice_at(:curl, 1)
  tab.click("Knot")
  tab.click("Skip")
  leave(tab)
  expect tab.is_visible("Lift a loop")
  tab.press("l")
  wait(2s)
  expect crossing_counts(tab) == [4] and answer_cord(tab, true) == ""
}

test "the pull goes on from where the lifting got to, and pulling again starts from the tangle" {
  set_time_limit(120s)
  tab = practice_at(:twist, 3)
  (width, height) = each((1280, 800), (360, 640))
  tab.resize(width, height)
  tangle = picture_of(tab)
  lift(tab)
  if each(false, true) {
    tab.click("Lift a loop")
    wait(500ms)
  }

  answered = picture_of(tab)
  tab.click("Knot")
  expect picture_of(tab) == answered
  start = tab.value(css("input")).to_int() else panic("the slider has no value")
  wait(1.2s)
  expect start >= 42 and tab.value(css("input")).to_int() is some(now) and now > start
  tab.click("Skip")
  tab.click("Pull again")
  expect picture_of(tab) == tangle
}

test "stopping in the middle of a lift leaves nothing behind" {
  tab = practice_at(:curl, 2)
  tab.click("Lift a loop")
  wait(500ms)
  tab.click("Stop practicing")
  tab.click("Practice folds")
  wait(2s)
  expect crossing_counts(tab) == [5] and answer_cord(tab, true) == ""
}

test "someone who prefers less motion gets each stop at once" {
  tab = practice_at(:twist, 1)
  tab.set_reduced_motion(true)
  tab.click("Lift a loop")
  expect crossing_counts(tab) == [4]
}

test "the keys still answer once the button that had the focus is disabled" {
  tab = practice_at(:curl, 1)
  tab.set_reduced_motion(true)
  tab.click("Lift a loop")
  expect tab.is_disabled("Lift a loop")
  tab.press(if shows_knot(tab) { "k" } else { "n" })
  expect text_of(tab, ".news") == uncounted
}
