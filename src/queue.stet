// Handing out searches, and finding a machine's claim again.
import error
import ./coverage { Claim, Held, Range }
import ./recording { Recording }
import ./state { State, database }

pub data Job { recording: Text, trials: Range }

// Claims trials of the first recording in the queue. Returns none if there's nothing to search.
pub fn claim_next(edit state: State, take holder: Claim, max_trials: Int) -> Job? {
  require max_trials > 0

  name = try state.recordings.all_by(it => it.queue).limit(1).keys().first()
  var recording = state.recordings.get(name) else panic("an indexed row is there")
  trials = recording.claim_next(holder, max_trials) else panic("a queued recording has work")
  state.recordings.put(name, recording)
  Job { recording: name, trials }
}

// Fails unless that claim is still held.
pub fn find_claim(state: State, name: Str, id: Str) -> (Recording, Held) {
  recording = error.found(state.recordings.get(name))
  held = recording.coverage.find_claim(id)
    else fail error.conflict("that claim has ended, or never existed", "no_claim")
  (recording, held)
}

// Returns the claim, if that machine holds it.
pub fn own_claim(state: State, name: Str, id: Str, machine: Str) -> Claim? {
  held = try (try state.recordings.read(name, recording => recording.coverage.find_claim(id)))
  if held.holder.machine == machine { held.holder } else { none }
}
