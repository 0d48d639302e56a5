// Saves what grace.stet decides: that a claim has lapsed, or has more time from a start.
import tasks
import server/http
import server/rules { no_caller }
import ./grace { Grace }
import ./policy
import ./recording { Recording }
import ./state { State, database }

// This many rows, each with all the claims that it can have, fit well within one change.
const recordings_per_change = 100

// Their changes share a sync.
const recordings_at_once = 32

// A claim is good until this has ended it, so work that's reported a moment late isn't wasted.
//
// `jobs.when_due` would have to save a new time for each claim that it spared, and a claim is
// spared just when there's no room for that.
pub fn keep_lapsing() {
  // Once a shutdown has begun, machines can't connect.
  while tasks.sleep(grace.lapse_interval) is :woke and not http.is_stopping() {
    expired = database.state().recordings.all_by(it => it.next_expiry).through(Clock.now()).keys()
    _ = tasks.map(expired, max_tasks: recordings_at_once, name => lapse_claims(name))
  }
}

fn lapse_claims(name: Str) {
  now = Clock.now()
  claims = database.state().recordings.read(name, recording => recording.coverage.claims())
    else panic("a recording is never removed")
  ids = Grace.run_out(claims.map(held => held.holder))
  if ids.is_empty() { return }
  database.change(no_caller(), (state, tx) => {
    tx.allow_when_full()  // A dead machine's claim would otherwise pin its recording to the disk.
    if tx.now < policy.current().earliest_lapse() { return }  // The clock has just been set back.
    _ = state.recordings.update(name, recording => recording.lapse_claims(ids, min(now, tx.now)))
  }) catch refusal {
    // The next round tries again, and the store logs why it can't save.
    if refusal.status is not 503 | 507 { fail refusal }
  }
}

// Saves the time that this start gives each claim, so that a later start with a lower CLAIM_SECONDS
// can't take it back. The claims have that time even if this fails, since grace.stet allows for it.
pub fn save_extensions() {
  claimed = database.state().recordings.all_with_key(it => it.standing, "claimed").keys()
  for names in claimed.chunks(recordings_per_change) {
    database.change(no_caller(), (state, tx) => {
      tx.allow_when_full()
      extend_claims(edit state, names, policy.current().earliest_lapse())
    })
  }
}

fn extend_claims(edit state: State, names: [Text], earliest: Moment) {
  claim every name: Text { is_unchanged_or_extended(old state, state, name, earliest) }

  for name in names {
    _ = state.recordings.update(name, recording => recording.coverage.extend_claims(earliest))
  }
}

spec fn is_unchanged_or_extended(before: State, after: State, name: Str, earliest: Moment) -> Bool {
  after.recordings.row(name) == before.recordings.row(name)
    or (before.recordings.row(name) is some(was)
      and after.recordings.row(name) is some(now)
      and now == Recording { ..was, coverage: now.coverage }
      and now.coverage.is_extension_of(was.coverage, earliest))
}
