// Saving the pulses that machines report, and the verdicts that astronomers give on them.
import error
import server/saved_state { Tx }
import ./access
import ./candidate { Candidate, Pulse, Status }
import ./coverage { Range }
import ./interference { Sighting }
import ./promises
import ./state { State }

// This bounds the work of one report, which other writers wait for.
const max_per_recording = 50_000

// Saves the pulses that were found in `claimed`. One that's already known is left as it is, since
// a range is searched again when its claim lapses.
pub fn add_pulses(
  edit state: State,
  edit tx: Tx,
  name: Str,
  claimed: Range,
  pulses: [Pulse],
  rule: interference.Rule,
) {
  claim if succeeds {
    every id: Text {
      is_vetted((old state).candidates.row(id), state.candidates.row(id), name)
    }
  }

  // No reported pulse is dropped.
  claim if succeeds {
    every pulse in pulses { has_pulse(state, name, pulse) }
  }

  claim if succeeds and promises.is_valid(old state) and promises.is_kept(old state, name) {
    promises.is_valid(state)
  }

  if pulses.is_empty() { return }
  for at, pulse in pulses {
    invariant every i in 0..at { has_pulse(state, name, pulses[i]) }
    invariant every id: Text {
      is_vetted((old state).candidates.row(id), state.candidates.row(id), name)
    }

    error.check(claimed.has(pulse.trial), "trial {pulse.trial} isn't in this claim", "not_claimed")
    key = (name, pulse.time_ms, pulse.beam, pulse.trial)
    if state.candidates.count_by(it => it.pulse, key) > 0 { continue }
    state.candidates.insert(tx.new_id(), Candidate {
      recording: name,
      pulse,
      reported_by: tx.user_id,
    })
  }

  if state.candidates.count_by(it => it.recording, name) > max_per_recording {
    fail error.conflict("a recording holds at most {max_per_recording} pulses", "too_many_pulses")
  }

  dismiss_interference(edit state, name, rule)
  state.refresh_protection(name)
}

spec fn has_pulse(state: State, name: Str, pulse: Pulse) -> Bool {
  any id: Text {
    state.candidates.row(id) is some(candidate)
      and candidate.recording == name
      and candidate.pulse.time_ms == pulse.time_ms
      and candidate.pulse.beam == pulse.beam
      and candidate.pulse.trial == pulse.trial
  }
}

// All that a report on `name` may do to a candidate: add it, dismiss it, or both.
spec fn is_vetted(was: Candidate?, now: Candidate?, name: Str) -> Bool {
  later = now else return was is none
  earlier = was else return later.recording == name and later.status is :unresolved | :interference
  identical(later, earlier)
    or (earlier.recording == name
      and earlier.status is :unresolved
      and identical(later, Candidate { ..earlier, status: :interference }))
}

// This looks at all of a recording's pulses, since one burst may be reported by several machines.
fn dismiss_interference(edit state: State, name: Str, rule: interference.Rule) {
  claim identical(state.recordings, (old state).recordings)
  claim every id: Text {
    is_vetted((old state).candidates.row(id), state.candidates.row(id), name)
  }

  rows = state.candidates.all_by(it => it.pulse).under(name).to_list()
  prove every (id, row) in rows {
    identical(state.candidates.row(id), some(row)) and row.recording == name
  }

  sightings = rows.map(((_, row)) => Sighting { time_ms: row.pulse.time_ms, beam: row.pulse.beam })
  is_interference = rule.flag(sightings)
  for at, (id, row) in rows {
    invariant every each: Text {
      is_vetted((old state).candidates.row(each), state.candidates.row(each), name)
    }

    if row.status is :unresolved and is_interference[at] {
      _ = state.candidates.update(id, candidate => { candidate.status = :interference })
    }
  }
}

pub fn judge(edit state: State, tx: Tx, id: Str, status: Status) -> Candidate {
  access.require_astronomer(tx)
  judged = Candidate { ..error.found(state.candidates.get(id)), status, judged_by: tx.user_id }
  if status.protects and state.is_released(judged.recording) {
    fail error.conflict("its recording has been released for deletion", "released")
  }

  state.candidates.put(id, judged)
  state.refresh_protection(judged.recording)
  judged
}
