// Page tests of what an open question shows, and what it mustn't.
import test_tabs { BrowserTab, css }
import ./game/rounds { deal, round_count }
import ./pictures/drawing { drawing }
import ./pictures/reading { cord_width, least_gap }
import ./pictures/scene { scene }
import ./playing { bridges_of, go_on, number_in, points_of, say, shows_knot, start_game }

with test_tabs

// The attributes that could mark an element. Those that give the cord's shape are left out.
const marks: List<Text> = [
  "class", "style", "id", "title", "aria-label", "disabled", "stroke", "stroke-width", "fill",
  "opacity", "viewBox",
]

// A line for this element, and then those for each one inside it.
fn markup(tab: BrowserTab, selector: Str) -> List<Text> {
  found = marks.filter_map(name => "{name}={try tab.attribute(css(selector), name)}")
  var lines: List<Text> = ["{selector}: {found.join(" ")}"]

  // The width of the clock's bar depends on just when a frame fell. Its seconds are in the words.
  for n in 1..=tab.count(css("{selector}:not(.track) > *")) {
    lines.append(markup(tab, "{selector} > :nth-child({n})"))
  }

  lines
}

data Sight { is_knot: Bool, words: Text, markup: List<Text> }

// Gets every round right, so that two games have the same score throughout.
fn questions_of(number: Int) -> List<Sight> {
  tab = start_game(number)
  var sights = List<Sight>()
  for round in 0..round_count {
    if round > 0 { go_on(tab) }
    is_knot = shows_knot(tab)
    words = tab.texts(css("main")).join(" ") + tab.title()
    sights.push(Sight { is_knot, words, markup: markup(tab, "main") })
    say(tab, is_knot)
  }

  tab.close()
  sights
}

test "but for its lines, a question is the same whichever its answer is" {
  set_time_limit(120s)

  // These two games have opposite answers in every round.
  (one, other) = (questions_of(900_007), questions_of(900_339))
  for round, sight in one {
    expect sight.is_knot != other[round].is_knot
    expect sight.words == other[round].words
    expect sight.markup.size == other[round].markup.size
    for n, line in sight.markup { expect line == other[round].markup[n] }
    expect sight.markup.any(line => line.contains("class=wire bridge"))
  }
}

test "each round draws just the cords that were dealt for it" {
  set_time_limit(120s)
  tab = start_game(777_777)
  for round in 0..round_count {
    if round > 0 { go_on(tab) }
    puzzle = deal(777_777, round)
    expect tab.count(css(".place")) == if puzzle.is_pair { 2 } else { 1 }
    for place in 1..=tab.count(css(".place")) {
      expected = drawing(scene(if place == 1 { puzzle.cord() } else { puzzle.twin() }, 0))
      expect points_of(tab, ".place:nth-child({place}) .whole") == expected.whole
      expect bridges_of(tab, place) == expected.bridges
    }

    say(tab, true)
  }
}

test "each bridge lies on a wider edge, which cuts a gap in the strand below" {
  tab = start_game(each(900_007, 900_339))
  expect number_in(tab, ".whole", "stroke-width") == cord_width

  // What comes later in an SVG is painted on top.
  expect tab.count(css(".whole ~ g > .crossing")) == 4
  for n in 1..=4 {
    edge = ".crossing:nth-child({n}) > .edge:first-child"
    bridge = ".crossing:nth-child({n}) > .edge + .wire.bridge:last-child"
    expect points_of(tab, edge) == points_of(tab, bridge)
    expect number_in(tab, bridge, "stroke-width") == cord_width
    expect number_in(tab, edge, "stroke-width") >= cord_width + 2.0 * least_gap
  }
}
