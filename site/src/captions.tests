// Page tests of what lies over a cord once it's answered.
import test_tabs { css }
import ./measuring { expect_nothing_covered }
import ./playing { question_of, say, text_of }

with test_tabs

test "with the slider at the start, the caption can be read and hides no crossing or ring" {
  set_time_limit(180s)
  (number, round, captions, windows) = each<(Int, Int, Str, List<(Int, Int)>)>(
    (38, 10, "11 crossings | 11 crossings", [(360, 640), (667, 375)]),
    (11, 11, "12 crossings", [(320, 568)]),
  )
  tab = question_of(number, round)
  say(tab, true)
  tab.click("Skip")
  tab.type("How far it's pulled", "0")
  for (width, height) in windows {
    tab.resize(width, height)
    expect text_of(tab, ".caption") == captions
    expect tab.count(css(".ring")) == if round == 10 { 2 } else { 0 }
    for place in 1..=tab.count(css(".place")) { expect_nothing_covered(tab, place) }
  }
}
