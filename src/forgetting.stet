// Interference is most of what's reported, and would fill the memory if it were kept for good. So a
// recording forgets its weakest dismissed pulses once it has too many, and all of them once it has
// been erased. No other pulse is ever forgotten.
import tasks
import server/rules { no_caller }
import ./candidate { max_dismissed }
import ./promises { forgotten }
import ./reserve
import ./state { State, database }

// A service whose memory is full stops any change that needs more than a little.
const pulses_per_change = 1000

// Returns how many more dismissed pulses the recording has than it keeps. That may be negative.
pub fn surplus(state: State, name: Str) -> Int { state.dismissed_pulses(name) - max_dismissed }

// Whether the recording has been erased, but still has interference to forget.
fn has_leftovers(state: State, name: Str) -> Bool {
  state.dismissed_pulses(name) > 0
    and state.recordings.read(name, recording => recording.is_erased()) == some(true)
}

// Whether saving pulses could make the recording forget older ones.
pub fn may_forget(state: State, name: Str) -> Bool {
  surplus(state, name) > 0 or has_leftovers(state, name)
}

// The candidate was one of the recording's dismissed pulses, and is gone.
pub spec fn is_forgotten(before: State, after: State, id: Str, name: Str) -> Bool {
  after.candidates.row(id) is none
    and before.candidates.row(id) is some(was)
    and was.recording == name
    and was.status is :interference
}

// Forgets that many of a recording's dismissed pulses. It keeps the strongest, whose dismissal an
// astronomer is likeliest to overrule.
pub fn forget_weakest(edit state: State, name: Str, count: Size) {
  claim identical(state.recordings, (old state).recordings)
  claim every id: Text {
    identical(state.candidates.row(id), (old state).candidates.row(id))
      or is_forgotten(old state, state, id, name)
  }

  claim forgotten(old state, state, name).size() <= count

  dismissed = state.candidates.all_with_key(it => it.dismissed, name).to_list()
  weakest_first = dismissed.sorted_by(((_, row)) => row.pulse.snr)
  ids = weakest_first[..count].map(((id, _)) => copy id)
  for id in ids {
    invariant every each: Text {
      identical(state.candidates.row(each), (old state).candidates.row(each))
        or (is_forgotten(old state, state, each, name) and ids.has(each))
    }

    state.candidates.remove(id)
  }

  proof pigeonhole(forgotten(old state, state, name).keys(), id => id, ids)
}

// Forgets up to `limit` of a recording's dismissed pulses.
pub fn forget_interference(edit state: State, name: Str, limit: Int) {
  claim identical(state.recordings, (old state).recordings)
  claim every id: Text {
    identical(state.candidates.row(id), (old state).candidates.row(id))
      or is_forgotten(old state, state, id, name)
  }

  claim if limit >= (old state).dismissed_pulses(name) {
    every id: Text {
      if state.candidates.row(id) is some(row) and row.recording == name {
        row.status is not :interference
      }
    }
  }

  ids = state.candidates.all_with_key(it => it.dismissed, name).limit(limit).keys()
  for id in ids { state.candidates.remove(id) }
}

// Forgets an erased recording's interference, or as much of it as the service has room to. That
// takes changes of its own, so that it can't hold up the erasure.
pub fn forget_leftovers(name: Str) {
  tasks.isolated(() => {
    while has_leftovers(database.state(), name) and reserve.probe_for_room(name) is none {
      database.change(no_caller(), (state, _) => {
        if has_leftovers(state, name) { forget_interference(edit state, name, pulses_per_change) }
      })
    }
  }) catch why {
    Log.line("an erased recording's interference will be forgotten later: {why}")
  }
}

// Finishes what a full service or a crash cut short.
pub fn keep_forgetting() {
  while tasks.sleep(5s) is :woke {
    var last: Text? = none
    while next_with_interference(database.state(), last) is some(name) {
      if has_leftovers(database.state(), name) { forget_leftovers(name) }
      last = name
    }
  }
}

fn next_with_interference(state: State, last: Text?) -> Text? {
  state.candidates.all_by(it => it.dismissed).after(last).first()?.walk_key()
}
