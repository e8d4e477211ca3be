// The practice that's going on.
import ./chance { Chance }
import ./dealer
import ./frames { Stopwatch, frames_in, prefers_stillness }
import ./game/drills { deal_drill }
import ./game/game { Call }
import ./game/levels { Ladder }
import ./game/practice { Practice }
import ./game/words
import ./memory
import ./tangles/loops { Loop }
import ./tangles/motion { frames_per_motion }

pub var current: Practice? = none

// The level and the run as of the last verdict, so that they don't spoil a reveal.
pub var ladder_seen = Ladder(1)

// What the latest answer's verdict adds, which may be nothing.
pub var news = ""

pub fn start(kind: Loop) {
  @current = memory.new_practice(kind)
  see_verdict()
  deal_next()
}

pub fn stop() {
  deal_next.stop()
  lift.stop()
  @current = none
}

// It's stopped when its question closes.
pub action lift() {
  skip if running

  if @current?.can_lift() != true { return }
  start = @current?.lifted else 0
  var watch = Stopwatch(), frames = if prefers_stillness() { frames_per_motion } else { 0 }
  lift_to(start + frames)
  while frames < frames_per_motion {
    frames = min(frames_in(watch.tick(await Window.next_frame())), frames_per_motion)
    lift_to(start + frames)
  }
}

fn lift_to(frames: Int) {
  if edit @current is some(practice) { practice.lift_to(frames) }
}

pub fn answer(call: Call) {
  var practice = @current else return
  outcome = practice.answer(call) else return
  lift.stop()
  @current = practice
  is_first_mastery = memory.note_level(practice.kind, practice.ladder.level, outcome)
  @news = words.news(practice.kind, practice.ladder.level, outcome, is_first_mastery)
  deal_next()
}

pub fn see_verdict() {
  if @current is some(practice) { @ladder_seen = practice.ladder }
}

pub fn advance() {
  if edit @current is some(practice) { practice.advance() }
}

action deal_next() {
  restart if running

  (kind, level) = @current.map(it => (it.kind, it.ladder.level)) else return
  (seed, coin) = (Chance.seed(), Chance.coin())
  puzzle = await dealer.in_worker(() => deal_drill(kind, level, seed, coin))
  if edit @current is some(practice) { practice.add_puzzle(puzzle) }
}
