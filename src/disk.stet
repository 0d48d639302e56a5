// How the telescope's disk is used, and making room on it.
import error
import json { Json }
import ./recording { ByteCount, Deletion, Standing }
import ./state { State }
import ./triage { Offer }

// Every number is in bytes. `free` is negative if the capacity was lowered below what's in use.
pub data Usage is Json {
  capacity: Int,
  free: Int,
  released: Int,
  claimed: Int,
  protected: Int,
  partly_searched: Int,
  fully_searched: Int,
}

pub fn usage(state: State, capacity: ByteCount) -> Usage {
  used = Standing.all.filter(each => each != :erased).sum(each => bytes_with(state, each))
  Usage {
    capacity,
    free: capacity - used,
    released: bytes_with(state, :released),
    claimed: bytes_with(state, :claimed),
    protected: bytes_with(state, :protected),
    partly_searched: bytes_with(state, :partly_searched),
    fully_searched: bytes_with(state, :fully_searched),
  }
}

fn bytes_with(state: State, standing: Standing) -> Int {
  state.recordings.sum_by(it => it.standing, standing.name)
}

pub fn names_with(state: State, standing: Standing) -> List<Text> {
  state.recordings.all_with_key(it => it.standing, standing.name).keys()
}

// Returns how many more bytes would have to be released for `wanted` to be free. What's released
// already counts, so that asking again doesn't give up more.
pub fn Usage.short_of(self, wanted: ByteCount) -> Int { max(wanted - @free - @released, 0) }

pub fn make_room(edit state: State, capacity: ByteCount, wanted: ByteCount, now: Moment) {
  claim every name: Text { is_kept_or_released(old state, state, name) }

  needed = usage(state, capacity).short_of(wanted)
  for offer in triage.choose(offers(state), needed) {
    invariant every name: Text { is_kept_or_released(old state, state, name) }

    // allow(slow-guard): a last look at the recording costs little beside a wrong deletion.
    _ = state.recordings.update(offer.name, recording => recording.release(now))
  }
}

spec fn is_kept_or_released(before: State, after: State, name: Str) -> Bool {
  after.recordings.row(name) == before.recordings.row(name)
    or (before.recordings.row(name) is some(was)
      and after.recordings.row(name) is some(now)
      and now.is_release_of(was))
}

fn offers(state: State) -> List<Offer> {
  names = names_with(state, :fully_searched) + names_with(state, :partly_searched)
  state.recordings.get_all(names).map(((name, recording)) => Offer {
    name,
    bytes: recording.bytes,
    pending_trials: recording.coverage.waiting_trials(),
    added_at: recording.added_at,
  })
}

// Records that a released recording's files are gone. Saying so again changes nothing.
pub fn confirm_erased(edit state: State, name: Str, now: Moment) {
  var recording = error.found(state.recordings.get(name))
  deletion = recording.deletion else fail error.conflict("it hasn't been released", "not_released")
  if deletion.erased_at is not none { return }
  recording.deletion = Deletion { ..deletion, erased_at: now }
  state.recordings.put(name, recording)

  // Interference is most of what's reported, and would fill the memory if it were kept for good.
  for id in state.candidates.all_with_key(it => it.recording, name).keys() {
    if state.candidates.get(id)?.status == :interference { state.candidates.remove(id) }
  }
}
