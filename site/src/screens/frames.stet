// A hidden tab gets no frames, and the time that it was hidden for shouldn't count.
const longest_frame_ms = 250.0

// Counts the seconds for which the page has been drawing.
pub type Stopwatch { last_frame: F64? = none, seconds: F64 = 0.0 }

pub fn Stopwatch.new() -> Stopwatch { Stopwatch {} }

// Takes the time that `Window.next_frame` gave, and returns the seconds so far.
pub fn Stopwatch.tick(edit self, now: F64) -> F64 {
  @seconds += min(now - (@last_frame else now), longest_frame_ms) / 1000.0
  @last_frame = now
  @seconds
}
