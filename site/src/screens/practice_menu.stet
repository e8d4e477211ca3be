// The report of loops on its own, from which to pick one to practice.
import ../memory
import ./report { Report }

pub view PracticeMenu(on.back) {
  <section class="practice-menu" aria-label="Practice">
    // Taking the focus brings this into view, however far the first screen was scrolled.
    <div class="top" tabindex="-1" autofocus>
      <h1>"Practice"</h1>
      <button on.click={on.back()}>"Back to the start"</button>
    </div>
    <p>
      "Work at one kind, with no clock. Three right in a row go up a level, or at level 5 master it."
    </p>
    <Report record={memory.record}/>
  </section>
}
