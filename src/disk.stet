// How the telescope's disk is used, and making room on it.
import error
import json { Json }
import ./promises
import ./recording { ByteCount, Deletion, Standing }
import ./state { State }
import ./triage { Offer }

// Every number is in bytes. `free` is negative if the capacity was lowered below what's in use.
pub data Usage is Json {
  capacity: Int,
  free: Int,
  released: Int,
  claimed: Int,
  protected: Int,
  partly_searched: Int,
  fully_searched: Int,
}

pub fn usage(state: State, capacity: ByteCount) -> Usage {
  used = Standing.all.filter(each => each != :erased).sum(each => bytes_with(state, each))
  Usage {
    capacity,
    free: capacity - used,
    released: bytes_with(state, :released),
    claimed: bytes_with(state, :claimed),
    protected: bytes_with(state, :protected),
    partly_searched: bytes_with(state, :partly_searched),
    fully_searched: bytes_with(state, :fully_searched),
  }
}

fn bytes_with(state: State, standing: Standing) -> Int {
  state.recordings.sum_by(it => it.standing, standing.name)
}

pub fn names_with(state: State, standing: Standing) -> List<Text> {
  claim result.all_distinct(name => name)
  claim every name: Text {
    result.has(name) == (state.recordings.row(name)?.standing() == standing)
  }

  state.recordings.all_with_key(it => it.standing, standing.name).keys()
}

// Returns how many more bytes would have to be released for `wanted` to be free. What's released
// already counts, so that asking again doesn't give up more.
pub fn Usage.short_of(self, wanted: ByteCount) -> Int { max(wanted - @free - @released, 0) }

pub fn make_room(edit state: State, capacity: ByteCount, wanted: ByteCount, now: Moment) {
  claim every name: Text { is_unchanged_or_released(old state, state, name) }

  // If it gives up a search, every fully searched recording that may go has gone.
  claim every name: Text {
    if is_taken(old state, state, name) and has_waiting(old state, name) {
      every other: Text {
        if may_go(old state, other) and not has_waiting(old state, other) {
          is_taken(old state, state, other)
        }
      }
    }
  }

  needed = usage(state, capacity).short_of(wanted)
  chosen = triage.choose(offers(state), needed)
  prove chosen.all_distinct(offer => offer.name)
  for at, offer in chosen {
    invariant every name: Text { is_unchanged_or_released(old state, state, name) }
    invariant every name: Text {
      is_taken(old state, state, name) == any i in 0..at { chosen[i].name == name }
    }

    // allow(slow-guard): a last look at the recording costs little beside a wrong deletion.
    _ = state.recordings.update(offer.name, recording => recording.release(now))
  }
}

spec fn is_unchanged_or_released(before: State, after: State, name: Str) -> Bool {
  after.recordings.row(name) == before.recordings.row(name)
    or (before.recordings.row(name) is some(was)
      and after.recordings.row(name) is some(now)
      and now.is_release_of(was))
}

spec fn is_taken(before: State, after: State, name: Str) -> Bool {
  promises.is_unreleased(before, name) and not promises.is_unreleased(after, name)
}

spec fn may_go(state: State, name: Str) -> Bool {
  state.recordings.row(name) is some(recording) and recording.may_go()
}

spec fn has_waiting(state: State, name: Str) -> Bool {
  state.recordings.row(name) is some(recording) and recording.coverage.has_waiting()
}

// Returns each recording that may go, once.
fn offers(state: State) -> List<Offer> {
  claim result.all_distinct(offer => offer.name)
  claim every name: Text {
    may_go(state, name) == any offer in result { offer.name == name }
  }

  claim every offer in result { (offer.pending_trials > 0) == has_waiting(state, offer.name) }

  names = names_with(state, :fully_searched) + names_with(state, :partly_searched)
  prove every name: Text { may_go(state, name) == names.has(name) }
  names.map(name => {
    recording = state.recordings.get(name) else panic("an indexed row is there")
    Offer {
      name,
      bytes: recording.bytes,
      pending_trials: recording.coverage.waiting_trials(),
      added_at: recording.added_at,
    }
  })
}

// Records that a released recording's files are gone. Saying so again changes nothing.
pub fn confirm_erased(edit state: State, name: Str, now: Moment) {
  // So it takes no more room for a recording with many pulses than for one with none.
  claim identical(state.candidates, (old state).candidates)

  var recording = error.found(state.recordings.get(name))
  deletion = recording.deletion else fail error.conflict("it hasn't been released", "not_released")
  if recording.is_erased() { return }
  recording.deletion = Deletion { ..deletion, erased_at: now }
  state.recordings.put(name, recording)
}
