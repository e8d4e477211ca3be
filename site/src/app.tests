import test_tabs { becomes_true, css, open_tab, wait }
import ./pictures/reading { dots_of }
import ./playing { go_on, leave, open_page, points_of, say, shows_knot, start_game, text_of }

with test_tabs

test "the clock counts down, and a right answer scores what's left on it" {
  tab = start_game(1)
  expect text_of(tab, "[role=timer]") == "10 s"
  wait(3.2s)
  expect text_of(tab, "[role=timer]") == "7 s"
  (_, some(width)) = (tab.attribute(css(".track div"), "style") else "").cut(':') else {
    panic("the clock's bar has no width")
  }

  expect width.cut('%').0.trim().to_float() is some(percent) and 60.0 < percent < 70.0
  say(tab, shows_knot(tab))
  tab.click("Skip")
  expect text_of(tab, ".points") == "+160"
  leave(tab)
  expect text_of(tab, ".score") == "160 points"
}

test "the keys answer too" {
  tab = start_game(1, "Play with no clock")
  tab.press(if shows_knot(tab) { "k" } else { "n" })
  go_on(tab)
  tab.press(if shows_knot(tab) { "n" } else { "k" })
  go_on(tab)
  expect text_of(tab, ".score") == "100 points"
  expect (tab.count(css(".pip.right")), tab.count(css(".pip.wrong"))) == (1, 1)
}

test "the keys answer wherever the last click was, and with caps lock on" {
  set_time_limit(120s)
  tab = start_game(1)
  tab.click(css(each("h1", ".progress", ".score", ".mat", "h2", "[role=timer]")))
  (key, said) = each(("k", "knot"), ("K", "knot"), ("n", "no knot"), ("N", "no knot"))
  tab.press("ctrl+k")
  expect tab.is_visible("Will it pull into a knot?")
  tab.press(key)
  expect text_of(tab, "h2") == "You said {said}. Pulling…"
}

test "the clock stops while the tab is hidden" {
  tab = start_game(1)
  tab.hide()
  wait(1m)
  tab.show()
  wait(300ms)
  expect text_of(tab, "[role=timer]") == "10 s"
}

test "with no clock, a question waits" {
  tab = start_game(1, "Play with no clock")
  wait(1m)
  expect tab.is_visible("Knot") and tab.count(css("[role=timer]")) == 0
}

test "nothing gives the result away until the cord has been pulled" {
  tab = start_game(3, "Play with no clock")
  expect tab.count(css(".caption, .ring, .held")) == 0
  is_knot = shows_knot(tab)
  say(tab, is_knot)
  wait(1s)
  expect tab.has_text(css("h2"), "Pulling…") and tab.count(css(".held")) == 1
  expect text_of(tab, ".score") == "0 points" and tab.count(css(".pip.right")) == 0
  expect tab.count(css(".exit")) == 0 and tab.is_disabled("Show its twin")
  wait(6s)
  expect text_of(tab, "h2") == if is_knot { "Right! It's a knot." } else { "Right! It falls free." }
  expect text_of(tab, ".score") == "100 points" and tab.count(css(".pip.right")) == 1
  expect tab.is_focused("Next cord")
}

test "a cord and its twin end up one straight and one knotted, as their stamps say" {
  tab = start_game(each(1..=4))
  is_knot = shows_knot(tab)
  tab.click("Knot")
  tab.click("Skip")
  tab.click("Show its twin")
  expect (shows_knot(tab, place: 1), shows_knot(tab, place: 2)) == (is_knot, not is_knot)
  wait(8s)
  (knotted, free) = if is_knot { (1, 2) } else { (2, 1) }
  expect text_of(tab, ".caption") == if is_knot { "Knot | No knot" } else { "No knot | Knot" }
  expect text_of(tab, ".knotted .caption") == "Knot"
  expect tab.count(css(".place:nth-child({knotted}) .bridge")) == 3
  expect tab.count(css(".place:nth-child({free}) .bridge")) == 0
  expect dots_of(points_of(tab, ".place:nth-child({free}) .whole")).all(dot => dot.y == 320.0)
}

test "the slider stops the pull, and goes back to the tangle that was asked about" {
  tab = start_game(1)
  asked = points_of(tab, ".whole")
  tab.click("Knot")
  wait(1.5s)
  expect points_of(tab, ".whole") != asked
  tab.type("How far it's pulled", "0")
  wait(5s)
  expect points_of(tab, ".whole") == asked and text_of(tab, ".caption") == "4 crossings"
  expect tab.is_focused("How far it's pulled") and tab.is_visible("Next cord")
  tab.type("How far it's pulled", "42")
  expect text_of(tab, ".caption") == "3 crossings · untwisted a curl"
  expect tab.count(css(".bridge")) == 3
}

test "pulling again doesn't score again" {
  tab = start_game(1, "Play with no clock")
  say(tab, shows_knot(tab))
  tab.click("Skip")
  tab.click("Pull again")
  expect text_of(tab, ".caption") == "4 crossings"
  wait(8s)
  expect tab.count(css(".taut")) == 1 and text_of(tab, ".score") == "100 points"
}

test "when time runs out the cord is pulled anyway, and a late key does nothing" {
  tab = start_game(1)
  is_knot = shows_knot(tab)
  wait(9.2s)
  expect tab.is_visible("Knot")
  wait(1s)
  expect text_of(tab, "h2") == "Out of time. Pulling…"
  tab.press(if is_knot { "k" } else { "n" })
  tab.click("Skip")
  expect text_of(tab, "h2").starts_with("Too slow.") and text_of(tab, ".score") == "0 points"
}

test "someone who prefers less motion gets the result at once" {
  tab = start_game(1)
  tab.set_reduced_motion(true)
  tab.click("Knot")
  expect tab.count(css(".taut")) == 1 and tab.is_visible("Next cord")
}

test "a double click on Next cord doesn't answer the next question" {
  tab = start_game(1)
  tab.click("Knot")
  wait(8s)
  tab.click("Next cord")
  wait(150ms)
  tab.click("No knot")
  expect tab.is_visible("Will it pull into a knot?")
}

test "the first screen pulls a free cord and then its knotted twin, and then rests" {
  tab = open_page("/")
  expect not shows_knot(tab)
  expect becomes_true(10s, () => text_of(tab, ".caption") == "No knot")
  expect becomes_true(20s, () => text_of(tab, ".caption") == "Knot")
  wait(10s)
  expect tab.count(css(".caption")) == 0 and tab.count(css(".bridge")) == 8 and shows_knot(tab)
}

test "a link that names no real game is ignored" {
  tab = open_tab("/?game={each("0", "1000000", "cord", "")}")
  expect tab.count(css(".note")) == 0
  tab.click("Play")
  wait(400ms)
  expect tab.is_visible("No knot")
}

test "clicking about at random breaks nothing" {
  set_time_limit(120s)
  tab = open_tab("/")
  tab.set_frame_rate(4)
  tab.run_random_steps(150)
}

test "a question and its reveal fit the screen, with the cord in the same place" {
  tab = start_game(3)
  (width, height) = each((360, 640), (800, 380), (1280, 800))
  tab.resize(width, height)
  mat = tab.bounding_box(css(".mat"))
  tab.click("Knot")
  tab.click("Skip")
  expect tab.bounding_box(css(".mat")) == mat and not tab.overflows_horizontally(css("html"))
  (words, exit) = (tab.bounding_box(css(".words")), tab.bounding_box("Next cord"))
  expect not words.overlaps(mat) and exit.y + exit.height <= F64(height)
}
