// Page tests of when a question is a close-up, and how much room its picture has.
import test_tabs
import ./measuring { expect_wide_gaps_or_close_up, is_close_up, projection }
import ./playing { question_of, start_game }

with test_tabs

test "in any window, a question's gaps are three pixels wide or it's in close-up" {
  set_time_limit(120s)

  // Round 1 has one cord, and round 6 a pair.
  tab = question_of(3, each(1, 6), "Play with no clock")
  for width in 352..=1216 by 96 {
    for height in 352..=928 by 48 {
      tab.resize(width, height)
      expect_wide_gaps_or_close_up(tab)
    }
  }

  // With room to spare, the plug and the earbuds are in the picture too.
  expect not is_close_up(tab)
}

test "a pair is shown in close-up on a phone" {
  tab = question_of(3, 6)
  expect not is_close_up(tab)
  tab.resize(390, 800)
  expect is_close_up(tab)
}

test "leaving room for the caption costs no window its three pixels" {
  set_time_limit(120s)
  (round, windows) = each<(Int, List<(Int, Int)>)>(
    (1, [(352, 784), (736, 544), (1280, 544), (360, 700), (900, 500)]),
    (6, [(736, 720), (736, 880), (1088, 544), (430, 932), (900, 500)]),
  )
  tab = question_of(22, round)
  for (width, height) in windows {
    tab.resize(width, height)
    expect projection(tab, 1).gap_pixels() >= 3.0
  }
}

test "where there's room, the cord doesn't move when it's answered" {
  set_time_limit(120s)
  tab = start_game(3)
  (width, height) = each((375, 667), (390, 844), (1280, 800))
  tab.resize(width, height)
  asked = projection(tab, 1)
  tab.click("Knot")
  expect tab.is_visible("4 crossings") and projection(tab, 1) == asked
}
