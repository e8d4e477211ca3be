// The timing of the clock, and of a cord as it's pulled or lifted.

// A hidden tab gets no frames, and the time that it was hidden for shouldn't count.
const longest_frame_ms = 250.0

// Counts the seconds for which the page has been drawing.
pub type Stopwatch { last_frame: F64? = none, seconds: F64 = 0.0 }

pub fn Stopwatch.new() -> Stopwatch { Stopwatch {} }

// Takes the time that `Window.next_frame` gave, and returns the seconds so far.
pub fn Stopwatch.tick(edit self, now: F64) -> F64 {
  @seconds += min(now - (@last_frame else now), longest_frame_ms) / 1000.0
  @last_frame = now
  @seconds
}

// The cord lies still for a moment before it's pulled, so that the eye can find it.
const pause_seconds = 0.5
const frames_per_second = 60.0

pub fn frames_in(seconds: F64) -> Int { (seconds * frames_per_second).to_int_clamped(0, 100_000) }

pub fn frames_pulled(seconds: F64) -> Int { frames_in(seconds - pause_seconds) }

pub fn prefers_stillness() -> Bool { Window.matches_media("(prefers-reduced-motion: reduce)") }
