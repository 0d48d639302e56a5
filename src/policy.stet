// The settings that the service's decisions depend on.
import settings
import ./interference
import ./neighbors { Reach }
import ./recording

pub data Policy {
  disk_bytes: recording.ByteCount,
  claim_time: Duration,  // how long a claim lasts without a report
  interference: interference.Rule,
  started_at: Moment = Moment.epoch(),  // set by main, once the data has loaded
}

// No machine can report while the service is down, so each has a whole `claim_time` from its start.
pub fn Policy.earliest_lapse(self) -> Moment { @started_at + @claim_time }

pub fn from_env() -> Policy {
  disk_bytes = settings.size("DISK_BYTES", :decimal, 1, recording.max_bytes, unit: 1)
    else fail settings.invalid("DISK_BYTES", "is required")

  Policy {
    disk_bytes,
    claim_time: Duration.from_seconds(settings.int("CLAIM_SECONDS", 1, 86_400) else 600),
    interference: interference.Rule {
      min_beams: settings.int("INTERFERENCE_BEAMS", 2) else 8,
      reach: Reach {
        window_ms: settings.int("INTERFERENCE_WINDOW_MS", 0, neighbors.max_window_ms) else 50,
        trials: settings.int("NEAR_TRIALS", 0) else 50,
      },
    },
  }
}

pub fn current() -> Frozen<Policy> { settings.Given<Policy>.get() }
