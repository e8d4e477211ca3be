// Page tests in windows of many sizes.
import test_tabs { BoundingBox, BrowserTab, css, open_tab }
import ./measuring { dots_in, holds, projection }
import ./pictures/reading { least_gap }
import ./playing { go_on, question_of, say, shows_knot, start_game, wait_for_question }
import ./shapes/crossings { silhouette }

with test_tabs

const least_gap_pixels = 3.0

// How wide a gap is on the screen, or none if the picture is a close-up, which is as large as fits.
fn gap_pixels(tab: BrowserTab) -> F64? {
  picture = css(".place:first-child svg")
  if tab.attribute(picture, "viewBox") != "0 0 1000 640" { return none }

  // In a tall space, the picture is turned on its side.
  box = tab.bounding_box(picture)
  least_gap * min(max(box.width, box.height) / 1000.0, min(box.width, box.height) / 640.0)
}

test "in any window, a question's gaps are three pixels wide or it's in close-up" {
  set_time_limit(120s)
  tab = start_game(3, "Play with no clock")

  // Round 1 has one cord, and round 6 a pair.
  for _ in 1..each(1, 6) {
    tab.click("Knot")
    go_on(tab)
  }

  for width in 352..=1216 by 96 {
    for height in 352..=928 by 48 {
      tab.resize(width, height)
      if gap_pixels(tab) is some(gap) { expect gap >= least_gap_pixels }
    }
  }

  // With room to spare, the plug and the earbuds are in the picture too.
  expect gap_pixels(tab) is not none
}

test "leaving room for the caption costs no window its three pixels" {
  set_time_limit(120s)
  (round, windows) = each<(Int, List<(Int, Int)>)>(
    (1, [(352, 784), (736, 544), (1280, 544), (360, 700), (900, 500)]),
    (6, [(736, 720), (736, 880), (1088, 544), (430, 932), (900, 500)]),
  )
  tab = question_of(22, round)
  for (width, height) in windows {
    tab.resize(width, height)
    expect projection(tab, 1).gap_pixels() >= least_gap_pixels
  }
}

test "where there's room, the cord doesn't move when it's answered" {
  set_time_limit(120s)
  tab = start_game(3)
  (width, height) = each((375, 667), (390, 844), (1280, 800))
  tab.resize(width, height)
  asked = projection(tab, 1)
  tab.click("Knot")
  expect tab.is_visible("4 crossings") and projection(tab, 1) == asked
}

fn expect_question_in_view(tab: BrowserTab, width: Int, height: Int) {
  window = BoundingBox { x: 0.0, y: 0.0, width: F64(width), height: F64(height) }
  expect holds(window, tab.bounding_box(css("main")))
  parts = tab.bounding_boxes(css("header, .place, h2, .clock, .choice"))
  for n, part in parts {
    expect holds(window, part) and not parts[..n].any(other => other.overlaps(part))
  }
}

test "a large pair can be read on a small phone" {
  set_time_limit(120s)
  tab = question_of(22, 6)
  for (width, height) in [(375, 553), (320, 568), (568, 320)] {
    tab.resize(width, height)
    expect_question_in_view(tab, width, height)
    for place in 1..=2 {
      (drawn, dots) = (projection(tab, place), dots_in(tab, place))
      expect drawn.gap_pixels() >= 2.0
      mat = tab.bounding_box(css(".place:nth-child({place})"))
      passes = silhouette(dots).places.map(along => along.round().to_int_clamped())
      expect dots[passes[0]..=passes[passes.size - 1]].all(
        dot => holds(mat, drawn.around(dot, 12.0))
      )
    }
  }
}

// The smallest windows, and those on each side of where the styles change.
const widths: List<Int> = [320, 375, 554, 568, 735, 736, 1088]
const heights: List<Int> = [320, 375, 376, 415, 511, 512, 553, 568, 640, 735, 736, 880]

fn is_supported(width: Int, height: Int) -> Bool {
  width >= 320 and height >= 568 or width >= 375 and height >= 553 or width >= 568 and height >= 320
}

test "in any window, a question is in view, and the largest tangle would have two-pixel gaps" {
  set_time_limit(240s)
  tab = question_of(3, each(1, 6))
  for width in widths {
    for height in heights {
      if not is_supported(width, height) { continue }
      tab.resize(width, height)
      expect_question_in_view(tab, width, height)

      // It's proved that no close-up is larger than this.
      room = projection(tab, 1).room
      expect least_gap * min(room.x / 785.0, room.y / 657.0) >= 2.0
    }
  }
}

test "the first screen shows the whole pair of earphones, even on a phone" {
  tab = open_tab("/")
  tab.resize(360, 640)
  expect tab.attribute(css(".place svg"), "viewBox") == "0 0 1000 640"
}

fn expect_no_overflow(tab: BrowserTab) {
  for (width, height) in [(320, 568), (568, 320)] {
    tab.resize(width, height)
    expect not tab.overflows_horizontally(css("html"))
  }
}

test "every screen of a game with a top score fits the smallest phone, either way up" {
  set_time_limit(120s)
  tab = start_game(3)
  for round in 1..=12 {
    expect_no_overflow(tab)
    say(tab, shows_knot(tab))
    tab.click("Skip")
    expect_no_overflow(tab)
    tab.click(css(".exit"))
    if round < 12 { wait_for_question(tab) }
  }

  expect tab.is_visible("12 of 12 right")
  expect_no_overflow(tab)
  tab.click("Back to the start")
  expect_no_overflow(tab)
}
