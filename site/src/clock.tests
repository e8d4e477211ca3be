// Page tests of a game's clock.
import test_tabs { becomes_true, css, wait }
import ./playing { leave, say, shows_knot, start_game, text_of, wait_for_question }

with test_tabs

test "the clock counts down, and a right answer scores what's left on it" {
  tab = start_game(1)
  expect text_of(tab, "[role=timer]") == "10 s"
  wait(3.2s)
  expect text_of(tab, "[role=timer]") == "7 s"
  (_, some(width)) = (tab.attribute(css(".track div"), "style") else "").cut(':') else {
    panic("the clock's bar has no width")
  }

  expect width.cut('%').0.trim().to_float() is some(percent) and 60.0 < percent < 70.0
  say(tab, shows_knot(tab))
  tab.click("Skip")
  expect text_of(tab, ".points") == "+160"
  leave(tab)
  expect text_of(tab, ".score") == "160 points"
}

test "the clock stops while the tab is hidden" {
  tab = start_game(1)
  tab.hide()
  wait(1m)
  tab.show()
  wait(300ms)
  expect text_of(tab, "[role=timer]") == "10 s"
}

test "with no clock, a question waits" {
  tab = start_game(1, "Play with no clock")
  wait(1m)
  expect tab.is_visible("Knot") and tab.count(css("[role=timer]")) == 0
}

test "when time runs out the cord is pulled anyway, and a late key does nothing" {
  tab = start_game(1)
  is_knot = shows_knot(tab)
  wait(9.2s)
  expect tab.is_visible("Knot")
  wait(1s)
  expect text_of(tab, "h2") == "Out of time. Pulling…"
  tab.press(if is_knot { "k" } else { "n" })
  tab.click("Skip")
  expect text_of(tab, "h2").starts_with("Too slow.") and text_of(tab, ".score") == "0 points"
}

test "a game in which every clock runs out scores nothing, and judges no loop" {
  set_time_limit(120s)
  tab = start_game(22)
  for n, seconds in [10, 8, 8, 8, 10, 12, 10, 12, 12, 15, 12, 15] {
    expect text_of(tab, "[role=timer]") == "{seconds} s"
    expect becomes_true(16s, () => text_of(tab, "h2") == "Out of time. Pulling…")
    tab.click("Skip")
    if n + 1 == 6 { expect text_of(tab, "h2") == "Too slow. B is the knot." }
    leave(tab, css(".exit"))
    if n + 1 < 12 { wait_for_question(tab) }
  }

  expect text_of(tab, "h2, .best") == "0 of 12 right | 0 points."
  expect text_of(tab, ".report h3") == "No loop has fooled you yet"
  expect tab.texts(css(".tally")) == List.filled(5, "none judged yet")
  tab.click("Back to the start")
  expect tab.is_visible("Play") and tab.count(css(".best")) == 0
}
