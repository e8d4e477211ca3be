// What's shown in place of a question until its cord has been dealt.
pub view Waiting() {
  <p class="waiting" role="status">"Rummaging in a pocket…"</p>
}
