// Handing out searches, and taking them back.
import error
import server/saved_state { Tx }
import ./coverage { Claim, Held, Range }
import ./recording { Recording }
import ./state { State }

pub data Job { recording: Text, trials: Range }

// Claims trials of the first recording in the queue. Returns none if there's nothing to search.
pub fn claim_next(edit state: State, take holder: Claim, max_trials: Int) -> Job? {
  require max_trials > 0

  name = try state.recordings.all_by(it => it.queue).limit(1).keys().first()
  var recording = state.recordings.get(name) else panic("an indexed row is there")
  trials = recording.claim_next(holder, max_trials) else panic("a queued recording has work")
  state.recordings.put(name, recording)
  Job { recording: name, trials }
}

// Fails unless that claim is still held.
pub fn find_claim(state: State, name: Str, id: Str) -> (Recording, Held) {
  recording = error.found(state.recordings.get(name))
  held = recording.coverage.find_claim(id)
    else fail error.conflict("that claim has ended, or never existed", "no_claim")
  (recording, held)
}

// A claim is good until this has run, so work that's reported a moment late isn't wasted.
pub fn lapse_claims(edit state: State, edit tx: Tx, name: Str) {
  tx.allow_when_full()  // A dead machine's claim would otherwise pin its recording to the disk.
  _ = state.recordings.update(name, recording => recording.lapse_claims(tx.now))
}
