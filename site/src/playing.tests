// Helpers for the page tests, which play by looking at the drawing.
import test_tabs { BrowserTab, becomes_true, css, open_tab, wait }
import ./pictures/reading { looks_knotted }

pub fn start_game(number: Int, button: Str = "Play") -> BrowserTab {
  tab = open_tab("/?game={number}")
  tab.set_frame_rate(5)
  tab.click(button)
  wait_for_question(tab)
  tab
}

pub fn wait_for_question(tab: BrowserTab) {
  expect becomes_true(1s, () => tab.is_visible(css(".question")))
  wait(400ms)
}

// `place` is 1 for the only cord or cord A, and 2 for cord B.
pub fn shows_knot(tab: BrowserTab, place: Int = 1) -> Bool {
  has_knot_in(tab, ".place:nth-child({place})")
}

pub fn has_knot_in(tab: BrowserTab, picture: Str) -> Bool {
  looks_knotted(points_of(tab, "{picture} .whole"), bridges_in(tab, picture))
}

pub fn bridges_of(tab: BrowserTab, place: Int) -> List<Text> {
  bridges_in(tab, ".place:nth-child({place})")
}

fn bridges_in(tab: BrowserTab, picture: Str) -> List<Text> {
  List.filled_by(tab.count(css("{picture} .bridge")), n => {
    points_of(tab, "{picture} .crossing:nth-child({n + 1}) .bridge")
  })
}

pub fn points_of(tab: BrowserTab, selector: Str) -> Text {
  tab.attribute(css(selector), "points") else panic("{selector} has no points")
}

pub fn number_in(tab: BrowserTab, selector: Str, name: Str) -> F64 {
  tab.attribute(css(selector), name)?.to_float() else panic("{selector} has no {name}")
}

pub fn say(tab: BrowserTab, is_knot: Bool) {
  labels = if tab.is_visible("Cord A") { ["Cord A", "Cord B"] } else { ["Knot", "No knot"] }
  tab.click(labels[if is_knot { 0 } else { 1 }])
}

pub fn text_of(tab: BrowserTab, selector: Str) -> Text { tab.texts(css(selector)).join(" | ") }

// Goes from a cord that's being pulled to the next question.
pub fn go_on(tab: BrowserTab) {
  tab.click("Skip")
  tab.click("Next cord")
  wait_for_question(tab)
}

// Plays a whole game, getting just these rounds wrong, counting from 1. Returns whether the first
// cord of each round looked knotted.
pub fn play_through(tab: BrowserTab, wrong: [Int]) -> List<Bool> {
  var knots = List<Bool>()
  for round in 1..=12 {
    is_knot = shows_knot(tab)
    knots.push(is_knot)
    say(tab, is_knot != wrong.has(round))
    if round < 12 { go_on(tab) }
  }

  tab.click("Skip")
  tab.click("See how you did")
  knots
}

// Plays with the clock as far as this round's question, counting from 1.
pub fn question_of(number: Int, round: Int) -> BrowserTab {
  tab = start_game(number)
  for _ in 1..round {
    say(tab, true)
    go_on(tab)
  }

  tab
}
