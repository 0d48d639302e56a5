// Saving the pulses that machines report, and the verdicts that astronomers give on them.
import error
import server/saved_state { Tx }
import ./candidate { Candidate, Pulse, Status }
import ./coverage { Range }
import ./interference { Sighting }
import ./state { State }

// This bounds the work of one report, which other writers wait for.
const max_per_recording = 50_000

// Saves the pulses that were found in `claimed`. One that's already known is left as it is, since
// a range is searched again when its claim lapses.
pub fn add_pulses(
  edit state: State,
  edit tx: Tx,
  name: Str,
  claimed: Range,
  pulses: [Pulse],
  rule: interference.Rule,
) {
  if pulses.is_empty() { return }
  for pulse in pulses {
    error.check(claimed.has(pulse.trial), "trial {pulse.trial} isn't in this claim", "not_claimed")
    key = (name, pulse.time_ms, pulse.beam, pulse.trial)
    if state.candidates.count_by(it => it.pulse, key) > 0 { continue }
    state.candidates.insert(tx.new_id(), Candidate {
      recording: name,
      pulse,
      reported_by: tx.user_id,
    })
  }

  if state.candidates.count_by(it => it.recording, name) > max_per_recording {
    fail error.conflict("a recording holds at most {max_per_recording} pulses", "too_many_pulses")
  }

  dismiss_interference(edit state, name, rule)
  state.refresh_protection(name)
}

// This looks at all of a recording's pulses, since one burst may be reported by several machines.
fn dismiss_interference(edit state: State, name: Str, rule: interference.Rule) {
  var sightings = List<Sighting>(), unresolved = List<(Size, Text)>()
  for row in state.candidates.all_by(it => it.pulse).under(name) {
    Candidate { pulse, status, .. } = row.value()
    if status is :unresolved { unresolved.push((sightings.size, row.key())) }
    sightings.push(Sighting { time_ms: pulse.time_ms, beam: pulse.beam })
  }

  is_interference = rule.flag(sightings)
  for (at, id) in unresolved {
    if is_interference[at] {
      _ = state.candidates.update(id, candidate => { candidate.status = :interference })
    }
  }
}

pub fn judge(edit state: State, tx: Tx, id: Str, status: Status) -> Candidate {
  judged = Candidate { ..error.found(state.candidates.get(id)), status, judged_by: tx.user_id }
  if status.protects and state.is_released(judged.recording) {
    fail error.conflict("its recording has been released for deletion", "released")
  }

  state.candidates.put(id, judged)
  state.refresh_protection(judged.recording)
  judged
}
