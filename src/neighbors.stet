// Which pulses of a recording are close enough, in both time and trial, to have the same source.

pub const max_window_ms = 60_000

pub type Window = Int where 0 <= it <= max_window_ms

// Where a pulse lies in its recording's search.
pub data Place { time_ms: Size, trial: Size }

// How far apart two neighbors may be.
pub data Reach { window_ms: Window, trials: Int } where trials >= 0

pub fn Reach.joins(self, a: Place, b: Place) -> Bool {
  claim result
    == (-@window_ms <= a.time_ms - b.time_ms <= @window_ms
      and -@trials <= a.trial - b.trial <= @trials)

  (a.time_ms - b.time_ms).abs() <= @window_ms and (a.trial - b.trial).abs() <= @trials
}
