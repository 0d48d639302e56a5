// A pulse that a machine has found, and what has been decided about it.
import json { Json }
import ./coverage { Trial }
import ./neighbors { Place }

// Milliseconds from the start of the recording.
pub type Offset = Int where 0 <= it <= 1_000_000_000_000

// The number of a sky direction.
pub type Beam = Int where 0 <= it <= 65_535

pub type SignalToNoise = F64 where 0.0 < it <= 1e12

pub data Pulse is Json { time_ms: Offset, beam: Beam, trial: Trial, snr: SignalToNoise }

pub fn Pulse.place(self) -> Place { Place { time_ms: @time_ms, trial: @trial } }

// `protects` says whether such a candidate keeps its recording on the disk.
pub table Status | protects: Bool {
  unresolved     | true
  interference   | false  // The service saw it in many beams at once.
  follow_up      | true   // An astronomer wants a second look.
  rejected       | false  // An astronomer found nothing in it.
  archived       | false  // An astronomer has copied what they need from the recording.
}

// A recording's two limits bound the work of one report, which other writers wait for. They're
// counted apart, so that interference can't crowd out a promising pulse.
pub const max_protecting = 50_000
pub const max_dismissed = 50_000

pub data Candidate {
  recording: Text,
  pulse: Pulse,
  reported_by: Text,
  status: Status = :unresolved,
  judged_by: Text? = none,
}
