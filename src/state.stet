// The stored data. rules.stet has what every change to it has to pass.
import server/saved_state
import server/store
import ./access
import ./candidate { Candidate }
import ./policy
import ./promises
import ./recording { Priority, Recording }
import ./rules

pub type State {
  pub recordings: store.Table<Text, Recording, store.InMemory, RecordingIndexes> = store.Table(),
  pub candidates: store.Table<Text, Candidate, store.InMemory, CandidateIndexes> = store.Table(),
}

pub State is store.Tables

pub const database = saved_state.Database<State>.new()

pub data RecordingIndexes {
  standing: store.Index<Text>,  // which also adds up their bytes
  queue: store.Index<Priority>,
  next_expiry: store.Index<Moment>,
  released_at: store.Index<Moment>,
}

pub RecordingIndexes is store.Indexes<Text, Recording> {
  fn add_keys(edit self, _name: Text, recording: Recording) {
    @standing.add_amount(recording.standing().name, recording.bytes)
    if recording.priority() is some(priority) { @queue.add(priority) }
    if recording.next_expiry() is some(expiry) { @next_expiry.add(expiry) }
    if recording.deletion is some(deletion) { @released_at.add(deletion.released_at) }
  }
}

pub type PulseKey = (Text, Int, Int, Int)  // recording, time, beam and trial

pub data CandidateIndexes {
  protecting: store.Index<Text>,  // the recording, while the candidate protects it
  dismissed: store.Index<Text>,   // the recording, while it counts as interference
  closed: store.Index<Text>,      // the recording, while it's rejected or archived
  pulse: store.Index<PulseKey>,
  strength: store.Index<(Text, u64)>,  // status and signal-to-noise ratio
}

pub CandidateIndexes is store.Indexes<Text, Candidate> {
  fn add_keys(edit self, _id: Text, candidate: Candidate) {
    Candidate { recording, pulse, status, .. } = candidate
    if status.protects { @protecting.add(recording) }
    if status is :interference { @dismissed.add(recording) }
    if status is :rejected | :archived { @closed.add(recording) }
    @pulse.add_unique((recording, pulse.time_ms, pulse.beam, pulse.trial))
    @strength.add((status.name, pulse.snr.bits()))  // A positive float's bits sort as it does.
  }
}

pub fn State.protecting_candidates(self, name: Str) -> Int {
  claim (result > 0) == promises.holds_candidate(self, name)

  @candidates.count_by(it => it.protecting, name)
}

pub fn State.dismissed_pulses(self, name: Str) -> Int {
  @candidates.count_by(it => it.dismissed, name)
}

pub fn State.is_released(self, name: Str) -> Bool {
  @recordings.read(name, recording => recording.deletion is not none) == some(true)
}

// An index sees only its own row, so a recording has a copy of whether any candidate protects it.
// Call this after changing its candidates.
pub fn State.refresh_protection(edit self, name: Str) {
  is_protected = @protecting_candidates(name) > 0
  _ = @recordings.update(name, recording => { recording.is_protected = is_protected })
}

pub State is saved_state.Stored {
  fn rules(before: State, after: State, edit tx: saved_state.Tx) {
    State { recordings: _, candidates: _ } = after  // A new table won't compile until it's listed.
    chosen = policy.current()

    kept_requests =
      tx.keeps_rule("a requested search is never forgotten", rules.keeps_requests(before, after))
    proved require kept_requests

    kept_claimed =
      tx.keeps_rule("a claimed recording is never released", rules.spares_claimed(before, after))
    proved require kept_claimed

    tx.guard_rule(
      "a recording with an unresolved candidate is never released",
      rules.spares_candidates(before, after),
    )
    tx.guard_rule("fully searched recordings go first", rules.releases_in_order(before, after))
    tx.guard_rule(
      "a deletion loses exactly what was pending, and is final",
      rules.records_losses(before, after),
    )

    kept_claims = tx.keeps_rule(
      "a claim lasts until it expires, or its holder or an astronomer ends it",
      rules.keeps_claims(before, after, tx, chosen),
    )
    proved require kept_claims

    kept_grants = tx.keeps_rule(
      "a claim is given or renewed for its caller, and for the full time",
      rules.grants_claims_in_full(before, after, tx, chosen),
    )
    proved require kept_grants

    kept_searches = tx.keeps_rule(
      "only its holder makes a trial searched, and then it stays so",
      rules.records_searches(before, after, tx),
    )
    proved require kept_searches

    kept_verdicts = tx.keeps_rule(
      "only an astronomer gives or changes a verdict",
      access.is_by_astronomer(tx) or rules.leaves_verdicts(before, after),
    )
    proved require kept_verdicts

    tx.guard_rule(
      "a recording knows whether a candidate protects it",
      rules.tracks_protection(before, after),
    )

    // Only the tests that break a rule on purpose may skip these (package.stet).
    if not tx.skips_proof {
      proved require if promises.is_valid(before) { promises.is_valid(after) }
      proved require if promises.is_valid(before) { promises.spares_candidates(before, after) }
      proved require if promises.is_valid(before) { promises.releases_in_order(before, after) }
      proved require if promises.is_valid(before) { promises.records_losses(before, after) }
      proved require promises.keeps_candidates(before, after)
      proved require promises.forgets_sparingly(before, after)
      proved require promises.dismisses_fairly(before, after, chosen.interference)
    }
  }
}
