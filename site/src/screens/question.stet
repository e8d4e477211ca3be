// A round while it's open: the cord, the clock and the two answers.
import widgets/shortcuts { Command, KeyCaps }
import ../frames { Stopwatch }
import ../game/game { Call }
import ../game/rounds { Puzzle }
import ./mat { Mat }
import ./readiness { readiness }

// How many frames have been lifted so far, and whether there's a loop left to lift.
pub data Lifting { frames: Int, can_go_on: Bool }

// Only a question with `seconds` has a clock, and only one with `lifting` has a button for that.
// `on.answer` sends the call, and the whole seconds left.
pub view Question(
  puzzle: Puzzle,
  seconds: Int?,
  lifting: Lifting? = none,
  on.answer: (Call, u8),
  on.lift,
) {
  var seconds_left = F64(seconds else 0)
  live controls = readiness()
  live choices = choices_for(puzzle.is_pair)

  fn answer(call: Call) {
    if not @controls.is_ready { return }
    on.answer((call, u8(@seconds_left.floor().to_int_clamped(0, 255))))
  }

  fn lift() {
    if @controls.is_ready { on.lift() }
  }

  task count_down {
    allowed = F64(seconds else return)
    var watch = Stopwatch()
    while @seconds_left > 0.0 {
      @seconds_left = max(allowed - watch.tick(await Window.next_frame()), 0.0)
    }

    answer(:too_slow)
  }

  <section
    class="round asking"
    class.pair={puzzle.is_pair}
    aria-label="Question"
    tabindex="-1"
    autofocus
  >
    <Mat puzzle={puzzle} lifted={lifting?.frames else 0}/>
    <div class="panel question" class.liftable={lifting is not none}>
      <div class="prompt">
        <h2>
          if puzzle.is_pair {
            "Near twins. Which is the knot?"
          } else {
            "Will it pull into a knot?"
          }
        </h2>
        if seconds is some(allowed) { <Clock left={@seconds_left} allowed={allowed}/> }
        if lifting is some(so_far) {
          <button
            class="lift"
            aria-label="Lift a loop"
            aria-keyshortcuts="l"
            disabled={not so_far.can_go_on}
            on.click={lift()}
          >
            "Lift a loop"
            <Key letter="l" on.press={lift()}/>
          </button>
        }
      </div>
      for choice in @choices key choice.label {
        <button
          class="choice"
          class.knot={puzzle.is_pair or choice.id == :knot}
          aria-label={choice.label}
          aria-keyshortcuts={choice.keys}
          on.click={answer(choice.id)}
        >
          {choice.label}
          <Key letter={choice.keys} on.press={answer(choice.id)}/>
        </button>
      }
    </div>
  </section>
}

fn choices_for(is_pair: Bool) -> List<Command<Call>> {
  if is_pair {
    [
      Command { id: :knot, label: "Cord A", keys: "a" },
      Command { id: :no_knot, label: "Cord B", keys: "b" },
    ]
  } else {
    [
      Command { id: :knot, label: "Knot", keys: "k" },
      Command { id: :no_knot, label: "No knot", keys: "n" },
    ]
  }
}

// Shows a letter's key, and hears it wherever the focus is.
view Key(letter: shortcuts.Keys, on.press) {
  fn listen_for(key: Str) {
    loop {
      await Window.wait_for_key(key)
      await on.press()
    }
  }

  task small { await listen_for(letter) }
  task capital { await listen_for(letter.upper_ascii()) }

  <KeyCaps keys={letter}/>
}

view Clock(left: F64, allowed: Int) {
  <div class="clock" class.urgent={left <= 3.0}>
    <div class="track"><div style.width="{100.0 * left / F64(allowed)}%"></div></div>
    <span role="timer">"{left.ceil().to_fixed(0)} s"</span>
  </div>
}
