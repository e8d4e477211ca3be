import ./rounds { deal }

test "only a free cord that was judged is counted" {
  dealt = deal(1, 0)
  calls: List<Call> = [:knot, :no_knot, :too_slow]
  (is_knotted, is_pair, expected) = each<(Bool, Bool, List<Bool?>)>(
    (false, false, [some(true), some(false), none]),
    (true, false, [none, none, none]),
    (false, true, [some(true), some(false), none]),
    (true, true, [some(false), some(true), none]),
  )
  expect calls.map(call => judgment(Puzzle { ..dealt, is_knotted, is_pair }, call)) == expected
}

test "loops are ranked by how often they fool, and not by how many times" {
  var record = Record {}
  expect record.weakness() is none
  for was_fooled in [true, true, false, false, false] { record.count(:fold, was_fooled) }
  for was_fooled in [true, false] { record.count(:slip, was_fooled) }
  record.count(:coil, false)
  expect record.ranking() == [:slip, :fold, :coil, :curl, :twist]
  expect record.weakness() == some(Loop.slip)
  expect record.tally(:fold) == Tally { seen: 5, mistaken: 2 }
}

type Tab = Int where 0 <= it < 2
type FewGames = Int where 1 <= it <= 3
type Rounds = Int where 1 <= it <= 12

type Step =
  | start(Tab, FewGames, is_timed: Bool)
  | answer(Tab, Call, Rounds)
  | share(FewGames)
  | forget

test "a game that had been answered when it was started never changes the record" (
  steps: List<Step>,
) {
  set_time_limit(120s)
  puzzle = Puzzle { ..deal(1, 0), is_knotted: false }
  var record = Record {}, answered = List<Int>()

  // Each tab's game, and whether the player had answered any of it before.
  var tabs = List.filled(2, (record.new_game(1, true), false))
  for step in steps {
    match step {
      :start(tab, number, is_timed) => {
        tabs[tab] = (record.new_game(number, is_timed), answered.has(number))
      }
      :answer(tab, call, rounds) => {
        edit game = tabs[tab].0
        for _ in 0..min(rounds, round_count - game.round) {
          before = copy record
          game.add_puzzle(puzzle)
          expect game.answer(call, 5)
          record.note_answer(game)
          game.advance()
          answered.push(game.number)
          is_same = (record.best_score, record.tallies) == (before.best_score, before.tallies)
          if tabs[tab].1 { expect is_same } else if call != :too_slow { expect not is_same }
        }
      }
      :share(number) => {
        before = (record.best_score, copy record.tallies)
        record.note_shared_answer(number)
        answered.push(number)
        expect (record.best_score, record.tallies) == before
      }
      :forget => (record, answered) = (Record {}, [])
    }
  }
}
