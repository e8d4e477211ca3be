// Page tests of what an open question shows, and what it mustn't.
import test_tabs { BrowserTab, css, wait }
import ./chance { Chance }
import ./game/levels { Level }
import ./game/rounds { deal, round_count }
import ./game/words { loops_name }
import ./pictures/drawing { drawing }
import ./pictures/reading { cord_width, least_gap }
import ./pictures/scene { scene }
import ./playing {
  bridges_of, go_on, number_in, open_report, points_of, practice, say, shows_knot, start_game,
}
import ./saved_text { saved_level }
import ./tangles/loops { Loop }

with test_tabs

// The attributes that could mark an element. Those that give the cord's shape are left out.
const marks: List<Text> = [
  "class", "style", "id", "title", "aria-label", "disabled", "stroke", "stroke-width", "fill",
  "opacity", "viewBox",
]

// A line for this element, and then those for each one inside it.
fn markup(tab: BrowserTab, selector: Str) -> List<Text> {
  found = marks.filter_map(name => "{name}={try tab.attribute(css(selector), name)}")
  var lines: List<Text> = ["{selector}: {found.join(" ")}"]

  // The width of the clock's bar depends on just when a frame fell. Its seconds are in the words.
  for n in 1..=tab.count(css("{selector}:not(.track) > *")) {
    lines.append(markup(tab, "{selector} > :nth-child({n})"))
  }

  lines
}

data Sight { is_knot: Bool, words: Text, markup: List<Text> }

// Gets every round right, so that two games have the same score throughout.
fn questions_of(number: Int) -> List<Sight> {
  tab = start_game(number)
  var sights = List<Sight>()
  for round in 0..round_count {
    if round > 0 { go_on(tab) }
    is_knot = shows_knot(tab)
    words = tab.texts(css("main")).join(" ") + tab.title()
    sights.push(Sight { is_knot, words, markup: markup(tab, "main") })
    say(tab, is_knot)
  }

  tab.close()
  sights
}

test "but for its lines, a question is the same whichever its answer is" {
  set_time_limit(120s)

  // These two games have opposite answers in every round.
  (one, other) = (questions_of(900_007), questions_of(900_339))
  for round, sight in one {
    expect sight.is_knot != other[round].is_knot
    expect sight.words == other[round].words
    expect sight.markup.size == other[round].markup.size
    for n, line in sight.markup { expect line == other[round].markup[n] }
    expect sight.markup.any(line => line.contains("class=wire bridge"))
  }
}

// Deals one tangle again and again, as the knot and then as its twin.
type BothTwins { is_knotted: Bool = false }

BothTwins is Chance {
  fn seed(self) -> Int { 7 }

  fn coin(edit self) -> Bool {
    @is_knotted = not @is_knotted
    @is_knotted
  }
}

// `rest` is all of the page, with its lines, but for those of the bridges.
data Glimpse { bridges: List<List<Text>>, rest: List<Text> }

fn glimpse(tab: BrowserTab) -> Glimpse {
  var bridges = List<List<Text>>(), rest = markup(tab, "main") + [tab.screen()]
  for place in 1..=tab.count(css(".place")) {
    bridges.push(bridges_of(tab, place))
    for n in 1..=tab.count(css(".place:nth-child({place}) svg > *")) {
      part = css(".place:nth-child({place}) svg > :nth-child({n})")
      rest.append(["points", "d", "transform"].map(name => tab.attribute(part, name) else ""))
    }
  }

  Glimpse { bridges, rest }
}

fn expect_twins(one: BrowserTab, other: BrowserTab) {
  (knotted, free) = (glimpse(one), glimpse(other))
  expect knotted.rest == free.rest
  for place, bridges in knotted.bridges {
    expect bridges.count(bridge => not free.bridges[place].has(bridge)) == 1
  }
}

test "all through lifting, the page is its twin's but for one crossing" with Chance = BothTwins {} {
  set_time_limit(240s)
  (kind, level, width) =
    each<(Loop, Level, Int)>((:twist, 1, 1280), (:slip, 1, 360), (:coil, 5, 360))

  // The two tabs share a clock, so they're seen at the same frames.
  tabs = [open_report(saved_level(kind, level)), open_report()]
  for tab in tabs {
    tab.resize(width, 700)
    practice(tab, loops_name(kind))
  }

  expect shows_knot(tabs[0]) and not shows_knot(tabs[1])
  expect_twins(tabs[0], tabs[1])
  while tabs[0].is_enabled("Lift a loop") {
    for tab in tabs { tab.click("Lift a loop") }
    for (time, is_moving) in [(300ms, true), (300ms, true), (600ms, false)] {
      wait(time)
      expect (tabs[0].count(css(".held")) > 0) == is_moving
      expect_twins(tabs[0], tabs[1])
    }
  }
}

test "each round draws just the cords that were dealt for it" {
  set_time_limit(120s)
  tab = start_game(777_777)
  for round in 0..round_count {
    if round > 0 { go_on(tab) }
    puzzle = deal(777_777, round)
    expect tab.count(css(".place")) == if puzzle.is_pair { 2 } else { 1 }
    for place in 1..=tab.count(css(".place")) {
      expected = drawing(scene(if place == 1 { puzzle.cord() } else { puzzle.twin() }, 0))
      expect points_of(tab, ".place:nth-child({place}) .whole") == expected.whole
      expect bridges_of(tab, place) == expected.bridges
    }

    say(tab, true)
  }
}

test "each bridge lies on a wider edge, which cuts a gap in the strand below" {
  tab = start_game(each(900_007, 900_339))
  expect number_in(tab, ".whole", "stroke-width") == cord_width

  // What comes later in an SVG is painted on top.
  expect tab.count(css(".whole ~ g > .crossing")) == 4
  for n in 1..=4 {
    edge = ".crossing:nth-child({n}) > .edge:first-child"
    bridge = ".crossing:nth-child({n}) > .edge + .wire.bridge:last-child"
    expect points_of(tab, edge) == points_of(tab, bridge)
    expect number_in(tab, bridge, "stroke-width") == cord_width
    expect number_in(tab, edge, "stroke-width") >= cord_width + 2.0 * least_gap
  }
}
