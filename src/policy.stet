// The settings that the service's decisions depend on.
import settings
import ./interference
import ./recording

pub data Policy {
  disk_bytes: recording.ByteCount,
  claim_time: Duration,  // how long a claim lasts without a report
  interference: interference.Rule,
}

pub fn from_env() -> Policy {
  disk_bytes = settings.size("DISK_BYTES", :decimal, 1, recording.max_bytes, unit: 1)
    else fail settings.invalid("DISK_BYTES", "is required")

  Policy {
    disk_bytes,
    claim_time: Duration.from_seconds(settings.int("CLAIM_SECONDS", 1, 86_400) else 600),
    interference: interference.Rule {
      min_beams: settings.int("INTERFERENCE_BEAMS", 2) else 8,
      window_ms: settings.int("INTERFERENCE_WINDOW_MS", 0, interference.max_window_ms) else 50,
    },
  }
}

pub fn current() -> Frozen<Policy> { settings.Given<Policy>.get() }
