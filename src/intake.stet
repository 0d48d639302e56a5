// Saving the pulses that machines report, or send without a claim.
import error
import server/saved_state { Tx }
import ./candidate { Candidate, Pulse, max_dismissed, max_protecting }
import ./coverage { Range }
import ./dismissal { is_vetted }
import ./forgetting { is_forgotten }
import ./interference
import ./promises { forgotten }
import ./recording { Recording }
import ./state { State }

// Saves pulses that are sent without a claim, from any of the recording's requested trials.
// Returns how many were new. If it fails, the caller has to discard the change.
pub fn add_sent_pulses(
  edit state: State,
  edit tx: Tx,
  name: Str,
  pulses: [Pulse],
  rule: interference.Rule,
) -> Int {
  require not state.is_released(name) or state.protecting_candidates(name) == 0

  // This isn't a search. Every trial, claim and count of failures stays as it was.
  claim every each: Text { keeps_searches(old state, state, each) }

  // A list is taken only if all of its trials were requested, and by the same code as a report's.
  claim if succeeds { are_requested(old state, name, pulses) }
  claim if succeeds {
    add_pulses(name: name, pulses: pulses, rule: rule) returned result
  }

  // Such a list is never refused while its recording is unreleased and unprotected.
  claim if fails
      and are_requested(old state, name, pulses)
      and promises.is_unreleased(old state, name) {
    promises.holds_candidate(old state, name)
  }

  // Until the recording is erased, no pulse is dropped, unless it's a repeat.
  claim if succeeds and not is_erased(old state, name) {
    every pulse in pulses {
      has_pulse(state, name, pulse) or has_pulse(old state, name, pulse)
    }
  }

  // They do to the candidates only what a report's may, and an erased recording forgets its own.
  claim if succeeds {
    every id: Text {
      is_vetted((old state).candidates.row(id), state.candidates.row(id), name)
        or (is_forgotten(old state, state, id, name)
          and ((old state).dismissed_pulses(name) > max_dismissed or is_erased(old state, name)))
    }
  }

  claim if succeeds { promises.forgets_sparingly(old state, state) }
  claim if succeeds { promises.dismisses_fairly(old state, state, rule) }
  claim if succeeds and promises.is_valid(old state) { promises.is_valid(state) }

  recording = error.found(state.recordings.get(name))
  requested = recording.coverage.requested
  for pulse in pulses {
    error.check(requested.has(pulse.trial), "trial {pulse.trial} wasn't requested", "not_requested")
  }

  saved = add_pulses(edit state, edit tx, name, claimed: none, pulses: pulses, rule: rule)

  // Release is final, so nothing could protect it now. Only dismissal shows whether a pulse would.
  if recording.deletion is not none and state.protecting_candidates(name) > 0 {
    fail error.conflict("it has been released for deletion", "released")
  }

  if recording.is_erased() {
    forgetting.forget_interference(edit state, name, state.dismissed_pulses(name))
  }

  saved
}

spec fn is_erased(state: State, name: Str) -> Bool {
  state.recordings.row(name)?.deletion?.erased_at is not none
}

spec fn are_requested(state: State, name: Str, pulses: [Pulse]) -> Bool {
  state.recordings.row(name) is some(recording)
    and pulses.all(pulse => recording.coverage.requested.has(pulse.trial))
}

// Nothing about the recording has changed, except whether a candidate protects it.
spec fn keeps_searches(before: State, after: State, name: Str) -> Bool {
  was = before.recordings.row(name) else return after.recordings.row(name) is none
  after.recordings.row(name) is some(now)
    and now == Recording { ..was, is_protected: now.is_protected }
}

// Saves pulses, and returns how many were new. One that's already known is left as it is, since a
// range is searched again when its claim lapses.
//
// A report passes its claim's trials as `claimed`. They're tested here, and not beforehand, because
// a report is refused for the first of its pulses that's at fault.
pub fn add_pulses(
  edit state: State,
  edit tx: Tx,
  name: Str,
  claimed: Range?,
  pulses: [Pulse],
  rule: interference.Rule,
) -> Int {
  claim if succeeds {
    every id: Text {
      is_vetted((old state).candidates.row(id), state.candidates.row(id), name)
        or (is_forgotten(old state, state, id, name)
          and (old state).dismissed_pulses(name) > max_dismissed)
    }
  }

  // No more are forgotten than need be, however many this report goes on to dismiss.
  claim if succeeds {
    forgotten(old state, state, name).size()
      <= max((old state).dismissed_pulses(name) - max_dismissed, 0)
  }

  claim if succeeds { promises.dismisses_fairly(old state, state, rule) }

  // A sound report is never refused while nothing would keep its recording on the disk.
  claim if fails and not has_stray(pulses, claimed) { promises.holds_candidate(old state, name) }

  // No reported pulse is dropped, unless it's a repeat.
  claim if succeeds {
    every pulse in pulses {
      has_pulse(state, name, pulse) or has_pulse(old state, name, pulse)
    }
  }

  claim every each: Text { keeps_searches(old state, state, each) }

  // The store stays valid, unless a released recording has been given a candidate that protects it.
  claim if succeeds and promises.is_valid(old state) and (old state).recordings.has(name) {
    promises.is_valid(state)
      or (not promises.is_unreleased(old state, name) and promises.holds_candidate(state, name))
  }

  if pulses.is_empty() { return 0 }
  is_full = state.protecting_candidates(name) >= max_protecting
  surplus = forgetting.surplus(state, name)
  var saved = 0
  for at, pulse in pulses {
    invariant every id: Text {
      if state.candidates.row(id)?.status == :interference {
        (old state).candidates.row(id)?.status == :interference
      }
    }

    invariant every i in 0..at { has_pulse(state, name, pulses[i]) }
    invariant every id: Text {
      is_vetted((old state).candidates.row(id), state.candidates.row(id), name)
    }

    if claimed is some(trials) {
      error.check(trials.has(pulse.trial), "trial {pulse.trial} isn't in this claim", "not_claimed")
    }

    key = (name, pulse.time_ms, pulse.beam, pulse.trial)
    if state.candidates.count_by(it => it.pulse, key) > 0 { continue }
    if is_full {
      fail error.conflict("{max_protecting} candidates already protect it", "too_many_pulses")
    }

    state.candidates.insert(tx.new_id(), Candidate {
      recording: name,
      pulse,
      reported_by: tx.user_id,
    })

    saved += 1
  }

  // Forgetting comes first, so that the pulses behind each new dismissal are there to be seen.
  spec added = state
  if surplus > 0 { forgetting.forget_weakest(edit state, name, surplus) }
  spec trimmed = state
  dismissal.dismiss_interference(edit state, name, rule)
  state.refresh_protection(name)
  proof pigeonhole(
    forgotten(old state, state, name).keys(),
    id => id,
    forgotten(added, trimmed, name).keys(),
  )

  saved
}

spec fn has_stray(pulses: [Pulse], claimed: Range?) -> Bool {
  claimed is some(trials) and pulses.any(pulse => not trials.has(pulse.trial))
}

spec fn has_pulse(state: State, name: Str, pulse: Pulse) -> Bool {
  any id: Text {
    state.candidates.row(id) is some(candidate)
      and candidate.recording == name
      and candidate.pulse.time_ms == pulse.time_ms
      and candidate.pulse.beam == pulse.beam
      and candidate.pulse.trial == pulse.trial
  }
}
