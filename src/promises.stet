// The brief's rules, in terms of every stored row. `State.rules` has them proved for each route and
// job. They never run, so unlike rules.stet they needn't trust an index or a recording's
// `is_protected`.
import ./candidate { Candidate, Pulse, max_dismissed }
import ./coverage { Progress }
import ./interference
import ./neighbors { Reach }
import ./state { State }

// Whether the recording has a candidate that's unresolved, or kept for a second look.
pub spec fn holds_candidate(state: State, name: Str) -> Bool {
  any id: Text {
    state.candidates.row(id) is some(candidate)
      and candidate.recording == name
      and candidate.status is :unresolved | :follow_up
  }
}

pub spec fn is_unreleased(state: State, name: Str) -> Bool {
  state.recordings.row(name) is some(recording) and recording.deletion is none
}

spec fn is_released(state: State, name: Str) -> Bool {
  state.recordings.row(name)?.deletion is not none
}

// What a new store starts with, and every change keeps true. The other promises rest on it.
pub spec fn is_valid(state: State) -> Bool {
  (every id: Text {
    if state.candidates.row(id) is some(candidate) {
      state.recordings.row(candidate.recording) is not none
    }
  })
    and every name: Text {
      if state.recordings.row(name) is some(recording) {
        recording.is_protected == holds_candidate(state, name) and recording.is_valid()
      }
    }
}

pub proof fn new_state_is_valid() { claim is_valid(State {}) }

// A released recording holds no such candidate, and held none just before its release.
pub spec fn spares_candidates(before: State, after: State) -> Bool {
  every name: Text {
    if is_released(after, name) {
      not holds_candidate(before, name) and not holds_candidate(after, name)
    }
  }
}

// If a change gives up any search, it leaves no fully searched recording that could have gone.
pub spec fn releases_in_order(before: State, after: State) -> Bool {
  every name: Text {
    if is_unreleased(before, name)
        and is_released(after, name)
        and not is_fully_searched(before, name) {
      every other: Text {
        if is_unreleased(after, other) and is_fully_searched(after, other) {
          holds_candidate(after, other)
        }
      }
    }
  }
}

spec fn is_fully_searched(state: State, name: Str) -> Bool {
  state.recordings.row(name) is some(recording)
    and every trial: Int { recording.coverage.progress(trial) is none | some(:searched) }
}

// A release abandons just the trials that weren't searched, and no later change alters its record.
pub spec fn records_losses(before: State, after: State) -> Bool {
  every name: Text {
    if after.recordings.row(name) is some(now) and now.deletion is some(deletion) {
      before.recordings.row(name) is some(was)
        and (was.deletion is none or was.deletion?.released_at == deletion.released_at)
        and every trial: Int {
          now.coverage.progress(trial) == match was.coverage.progress(trial) {
            none => none
            some(:searched) => some(Progress.searched)
            else => some(Progress.abandoned)
          }
        }
    } else {
      not is_released(before, name)
    }
  }
}

// A candidate keeps its pulse and its recording. It's forgotten only if it was dismissed, and its
// recording has been erased or had more dismissed pulses than it keeps.
pub spec fn keeps_candidates(before: State, after: State) -> Bool {
  every id: Text {
    if before.candidates.row(id) is some(was) {
      if after.candidates.row(id) is some(now) {
        now.recording == was.recording and identical(now.pulse, was.pulse)
      } else {
        was.status is :interference
          and (after.recordings.row(was.recording)?.deletion?.erased_at is not none
            or before.dismissed_pulses(was.recording) > max_dismissed)
      }
    }
  }
}

// Until a recording is erased, it forgets no more pulses than it has over the limit.
pub spec fn forgets_sparingly(before: State, after: State) -> Bool {
  every name: Text {
    forgotten(before, after, name).is_empty()
      or after.recordings.row(name)?.deletion?.erased_at is not none
      or forgotten(before, after, name).size() <= before.dismissed_pulses(name) - max_dismissed
  }
}

// The ids of the recording's candidates that are gone.
pub spec fn forgotten(before: State, after: State, name: Str) -> SpecSet<Text> {
  opaque

  claim every id: Text {
    result.has(id)
      == (before.candidates.row(id)?.recording == name and after.candidates.row(id) is none)
  }

  claim result.is_empty() or any id: Text { result.has(id) }

  SpecSet.of(before.candidates.contents().keys())
    .filter(id => before.candidates.row(id)?.recording == name and after.candidates.row(id) is none)
}

// A pulse becomes interference only if enough beams saw one near it in the same recording.
pub spec fn dismisses_fairly(before: State, after: State, rule: interference.Rule) -> Bool {
  every id: Text {
    if after.candidates.row(id) is some(now) and now.status is :interference {
      before.candidates.row(id)?.status == :interference
        or beams_near(after, now.recording, now.pulse, rule.reach).size() >= rule.min_beams
    }
  }
}

// The beams that saw this pulse or one of its neighbors, whichever report it came in.
pub spec fn beams_near(state: State, name: Str, pulse: Pulse, reach: Reach) -> SpecSet<Int> {
  opaque

  claim every beam: Int {
    result.has(beam) == any id: Text {
      state.candidates.row(id) is some(row)
        and row.pulse.beam == beam
        and is_near(row, name, pulse, reach)
    }
  }

  near = state.candidates.entries().filter(((_, row)) => is_near(row, name, pulse, reach))
  SpecSet.of(near.map(((_, row)) => Int(row.pulse.beam)))
}

spec fn is_near(candidate: Candidate, name: Str, pulse: Pulse, reach: Reach) -> Bool {
  candidate.recording == name
    and -reach.window_ms <= candidate.pulse.time_ms - pulse.time_ms <= reach.window_ms
    and -reach.trials <= candidate.pulse.trial - pulse.trial <= reach.trials
}
