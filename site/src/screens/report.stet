// Which kinds of loop the player mistakes for knots, over all their games, and their levels.
import widgets/dialog
import ../game/record { Record, Tally }
import ../game/words { level_line, loops_name, tip, unsaved }
import ../memory
import ../pictures/loop_icon { LoopIcon }
import ../practice_session
import ../tangles/loops { Loop }

pub view Report(record: Record) {
  action forget() {
    skip if running

    detail = "This clears your best score, your counts for each kind of loop, and your levels and "
      + "mastery. It also forgets which games you've played."
    if await dialog.confirm(
      "Forget your record?",
      detail: detail,
      accept: "Forget",
      is_destructive: true,
    ) {
      memory.forget()
    }
  }

  <section class="report">
    <h3>
      match record.weakness() {
        some(kind) => "You fall for {loops_name(kind)} most"
        none => "No loop has fooled you yet"
      }
    </h3>
    <p class="lead">"How often you've called a free cord a knot, over all your games."</p>
    <ol>
      for kind in record.ranking() key kind.name { <Row kind={kind} tally={record.tally(kind)}/> }
    </ol>
    <button class="link" on.click={forget()}>"Forget my record"</button>
    <p class="unsaved" role="status">
      if memory.is_record_unsaved or memory.are_levels_unsaved { {unsaved} }
    </p>
  </section>
}

view Row(kind: Loop, tally: Tally) {
  <li>
    <LoopIcon kind={kind}/>
    <b class="kind">{loops_name(kind)}</b>
    <span class="tally">
      if tally.seen == 0 { "none judged yet" } else { "{tally.mistaken} of {tally.seen}" }
    </span>
    <div class="bar"><div style.width="{tally.percent()}%"></div></div>
    <small>{tip(kind)}</small>
    <div class="practice">
      <span class="level">{level_line(memory.levels.standing(kind))}</span>
      <button on.click={practice_session.start(kind)}>"Practice {loops_name(kind)}"</button>
    </div>
  </li>
}
