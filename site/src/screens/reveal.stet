// A round once it's answered: the cord is pulled, and then the player can go back and forth.
import icons { Icon }
import ../frames { Stopwatch, frames_pulled, prefers_stillness }
import ../game/game { Call, is_right }
import ../game/rounds { GameNumber, Puzzle, Round }
import ../game/words
import ./mat { Mat, frames_to_pull }
import ./readiness { readiness }
import ./share { Share }

// Why a cord is being pulled. A review is of a cord that's picked in the results. The player knows
// its verdict already, so that isn't held back, and only such a cord can be shared.
pub type Occasion =
  | game(points: Int, is_last: Bool)
  | practice(news: Text, lifted: Int)
  | link
  | review(points: Int, number: GameNumber, round: Round)

table exit_label(occasion: Occasion) -> Str {
  :game(_, false)  => "Next cord"
  :game(_, true)   => "See how you did"
  :practice(_, _)  => "Next cord"
  :link            => "Back to the start"
  :review(_, _, _) => "Close"
}

// `on.verdict` is sent when the result is first shown. It comes with a warning if the answer
// `is_unsaved`.
pub view Reveal(
  puzzle: Puzzle,
  call: Call,
  occasion: Occasion,
  is_unsaved: Bool = false,
  on.verdict,
  on.exit,
) {
  // The first pull goes on from where any lifting got to.
  live lifted = if occasion is :practice(_, frames) { frames } else { 0 }
  live is_review = occasion is :review(_, _, _)
  var undone = @lifted
  var has_verdict = @is_review
  var shows_twin = false
  var has_used_slider = false
  live controls = readiness()
  live total = frames_to_pull(puzzle, shows_twin: @shows_twin)

  fn stop_at(frames: Int) {
    @undone = frames
    if not @has_verdict { on.verdict() }
    @has_verdict = true
  }

  action pull(from: Int = 0) {
    restart if running

    var watch = Stopwatch()
    @undone = from
    while @undone < @total {
      @undone = min(from + frames_pulled(watch.tick(await Window.next_frame())), @total)
    }

    stop_at(@total)
  }

  fn take_hold(frames: Int) {
    pull.stop()
    stop_at(frames)
  }

  fn toggle_twin() {
    @shows_twin = not @shows_twin
    if prefers_stillness() { take_hold(0) } else { pull() }
  }

  task begin {
    if prefers_stillness() { stop_at(@total) } else { pull(from: @lifted) }
  }

  <section class="round revealing" aria-label="Reveal">
    <Mat puzzle={puzzle} undone={@undone} lifted={@lifted} shows_twin={@shows_twin}/>
    <div class="panel reveal" class.shareable={@is_review}>
      <div class="words" role="status">
        if @has_verdict {
          <h2 class={if is_right(puzzle, call) { "right" } else { "wrong" }}>
            {words.verdict(puzzle, call)}
          </h2>
          match occasion {
            :game(points, _) | :review(points, _, _) => {
              if points > 0 { <b class="points">"+{points}"</b> }
            }
            :practice(news, _) => if news != "" { <b class="news">{news}</b> }
            :link => {}
          }
          <p>{words.explanation(puzzle, call)}</p>
          if is_unsaved { <p class="unsaved">{words.unsaved}</p> }
        } else {
          <h2>{words.while_pulling(puzzle, call)}</h2>
        }
      </div>
      <div class="tools" inert={not @controls.is_ready}>
        if @has_verdict {
          <button class="icon" aria-label="Pull again" on.click={pull()}>
            <Icon name={icons.rotate_ccw}/>
          </button>
        } else {
          <button
            class="icon"
            aria-label="Skip"
            autofocus={@controls.is_ready}
            on.click={take_hold(@total)}
          >
            <Icon name={icons.skip_forward}/>
          </button>
        }
        <input
          type="range"
          aria-label="How far it's pulled"
          min="0"
          max={@total}
          value={@undone}
          on.input={
            @has_used_slider = true
            take_hold(value)
          }
        />
        if not puzzle.is_pair {
          <button disabled={not @has_verdict} aria-pressed={@shows_twin} on.click={toggle_twin()}>
            "Show its twin"
          </button>
        }
      </div>
      if occasion is :review(_, number, round) {
        <Share number={number} round={round} is_ready={@controls.is_ready}/>
      }
      if @has_verdict {
        <Exit label={exit_label(occasion)} takes_focus={not @has_used_slider} on.exit={on.exit()}/>
      }
    </div>
  </section>
}

// It appears with the verdict, and drops any press that begins too soon after that, even one that's
// let go later. It isn't inert meanwhile, since then it couldn't have the focus.
view Exit(label: Str, takes_focus: Bool, on.exit) {
  var was_pressed_early = false
  live button = readiness()

  <button
    class="primary exit"
    autofocus={takes_focus}
    on.pointerdown={@was_pressed_early = not @button.is_ready}
    on.keydown={
      @was_pressed_early = false

      // Space presses a button as it's let go, and may have been held down since "Skip".
      if event.key == " " and (event.repeat or not @button.is_ready) { event.prevent_default() }
    }
    on.click={if @button.is_ready and not @was_pressed_early { on.exit() }}
  >
    {label}
  </button>
}
