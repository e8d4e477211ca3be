// Helpers for the page tests, which play by looking at the drawing.
import test_tabs { BrowserTab, becomes_true, css, open_blank_tab, wait }
import ./game/words { loops_name }
import ./pictures/reading { looks_knotted }
import ./saved_text { levels_slot, record_slot, saved_level }
import ./tangles/loops { Loop }

pub const replay_warning = "You've played this game before, so it won't count toward your record."

// All of these are set before the page loads. It then draws few frames, so whole games are quick.
pub fn open_page(
  address: Str,
  record: Str? = none,
  levels: Str? = none,
  is_storage_full: Bool = false,
  window: (Int, Int)? = none,
  browser: Str = "tab",
) -> BrowserTab {
  tab = open_blank_tab(browser: browser)
  if record is some(text) { tab.store(:local, record_slot, text) }
  if levels is some(text) { tab.store(:local, levels_slot, text) }
  if is_storage_full { tab.set_storage_full(true) }
  if window is some((width, height)) { tab.resize(width, height) }
  tab.visit(address)
  tab.set_frame_rate(5)
  tab
}

pub fn start_game(number: Int, button: Str = "Play") -> BrowserTab {
  tab = open_page("/?game={number}")
  tab.click(button)
  wait_for_question(tab)
  tab
}

// Opens the link to one cord. Its round counts from 1.
pub fn open_cord(number: Int, round: Int, browser: Str = "tab") -> BrowserTab {
  tab = open_page("/?game={number}&round={round}", browser: browser)
  wait_for_question(tab)
  tab
}

pub fn wait_for_question(tab: BrowserTab) {
  expect becomes_true(1s, () => tab.is_visible(css(".question")))
  wait(400ms)
}

// `place` is 1 for the only cord or cord A, and 2 for cord B.
pub fn shows_knot(tab: BrowserTab, place: Int = 1) -> Bool {
  has_knot_in(tab, ".place:nth-child({place})")
}

pub fn has_knot_in(tab: BrowserTab, picture: Str) -> Bool {
  looks_knotted(points_of(tab, "{picture} .whole"), bridges_in(tab, picture))
}

pub fn bridges_of(tab: BrowserTab, place: Int) -> List<Text> {
  bridges_in(tab, ".place:nth-child({place})")
}

fn bridges_in(tab: BrowserTab, picture: Str) -> List<Text> {
  List.filled_by(tab.count(css("{picture} .bridge")), n => {
    points_of(tab, "{picture} .crossing:nth-child({n + 1}) .bridge")
  })
}

pub fn points_of(tab: BrowserTab, selector: Str) -> Text {
  tab.attribute(css(selector), "points") else panic("{selector} has no points")
}

pub fn number_in(tab: BrowserTab, selector: Str, name: Str) -> F64 {
  tab.attribute(css(selector), name)?.to_float() else panic("{selector} has no {name}")
}

pub fn say(tab: BrowserTab, is_knot: Bool) {
  labels = if tab.is_visible("Cord A") { ["Cord A", "Cord B"] } else { ["Knot", "No knot"] }
  tab.click(labels[if is_knot { 0 } else { 1 }])
}

pub fn text_of(tab: BrowserTab, selector: Str) -> Text { tab.texts(css(selector)).join(" | ") }

// Leaves a reveal by this button, once its verdict is old enough for that.
pub fn leave(tab: BrowserTab, exit: Str = "Next cord") {
  wait(400ms)
  tab.click(exit)
}

// Goes from a cord that's being pulled to the next question.
pub fn go_on(tab: BrowserTab) {
  tab.click("Skip")
  leave(tab)
  wait_for_question(tab)
}

// Plays a whole game, getting just these rounds wrong, counting from 1. Returns whether the first
// cord of each round looked knotted.
pub fn play_through(tab: BrowserTab, wrong: [Int]) -> List<Bool> {
  var knots = List<Bool>()
  for round in 1..=12 {
    is_knot = shows_knot(tab)
    knots.push(is_knot)
    say(tab, is_knot != wrong.has(round))
    if round < 12 { go_on(tab) }
  }

  tab.click("Skip")
  leave(tab, "See how you did")
  knots
}

// Plays as far as this round's question, counting from 1.
pub fn question_of(number: Int, round: Int, button: Str = "Play") -> BrowserTab {
  tab = start_game(number, button)
  for _ in 1..round {
    say(tab, true)
    go_on(tab)
  }

  tab
}

// Opens the report on its own, with this saved for the levels.
pub fn open_report(levels: Str? = none) -> BrowserTab {
  tab = open_page("/", levels: levels)
  tab.click("Practice")
  tab
}

pub fn practice(tab: BrowserTab, kinds: Str) {
  tab.click("Practice {kinds}")
  wait_for_question(tab)
}

pub fn practice_at(kind: Loop, level: Int) -> BrowserTab {
  tab = open_report(saved_level(kind, level))
  practice(tab, loops_name(kind))
  tab
}

// Answers, and goes on to the next question. Returns what the verdict added.
pub fn answer_cord(tab: BrowserTab, is_right: Bool) -> Text {
  say(tab, shows_knot(tab) == is_right)
  tab.click("Skip")
  expect text_of(tab, "h2").starts_with(if is_right { "Right!" } else { "Wrong." })
  news = text_of(tab, ".news")
  leave(tab)
  wait_for_question(tab)
  news
}

// How many crossings each cord on the mat has.
pub fn crossing_counts(tab: BrowserTab) -> List<Int> {
  List.filled_by(tab.count(css(".place")), n => tab.count(css(".place:nth-child({n + 1}) .bridge")))
}

// A kind's count and level, in the report.
pub fn row_for(tab: BrowserTab, kinds: Str) -> Text {
  row = tab.texts(css(".kind")).find(kinds) else panic("the report has no {kinds}")
  "{tab.texts(css(".tally"))[row]}, {tab.texts(css(".level"))[row]}"
}

// Lifts one loop, and waits for the cord to stop.
pub fn lift(tab: BrowserTab) {
  tab.click("Lift a loop")
  wait(1.2s)
}
