// The settings that the service's decisions depend on.
import settings

pub data Policy {
  claim_time: Duration,  // how long a claim lasts without a report
}

pub fn from_env() -> Policy {
  Policy { claim_time: Duration.from_seconds(settings.int("CLAIM_SECONDS", 1, 86_400) else 600) }
}

pub fn current() -> Frozen<Policy> { settings.Given<Policy>.get() }
