// A press this soon was meant for whatever was here before: it's the second half of a double click,
// or an answer that just missed the clock.
const too_soon = 350ms

// Says whether a view has been up for long enough to take a press.
pub helper readiness() {
  pub var is_ready = false

  task get_ready {
    await sleep(too_soon)
    @is_ready = true
  }
}
