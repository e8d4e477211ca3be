// Practice at one kind of loop: how it's going, and the cord that it has got to.
import ../game/practice { Practice }
import ../game/words
import ../memory
import ../practice_session
import ./question { Lifting, Question }
import ./reveal { Reveal }
import ./waiting { Waiting }

pub view Practicing(practice: Practice) {
  <header>
    <h1>{words.progress(practice.kind, practice_session.ladder_seen)}</h1>
    <button class="stop" on.click={practice_session.stop()}>"Stop practicing"</button>
  </header>
  match (practice.puzzle, practice.call) {
    (none, _) => <Waiting/>
    (some(puzzle), none) => {
      <Question
        puzzle={puzzle.value}
        seconds={none}
        lifting={Lifting { frames: practice.lifted else 0, can_go_on: practice.can_lift() }}
        on.answer={practice_session.answer(value.0)}
        on.lift={practice_session.lift()}
      />
    }
    (some(puzzle), some(call)) => {
      <Reveal
        puzzle={puzzle.value}
        call={call}
        occasion={:practice(practice_session.news, lifted: practice.lifted else 0)}
        is_unsaved={memory.are_levels_unsaved}
        on.verdict={practice_session.see_verdict()}
        on.exit={practice_session.advance()}
      />
    }
  }
}
