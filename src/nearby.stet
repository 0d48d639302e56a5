// Looks up the saved pulses that could be some others' neighbors.
import server/store
import ./candidate { Candidate, Pulse }
import ./interference { Sighting }
import ./neighbors { Place, Reach }
import ./promises { beams_near }
import ./state { PulseKey, State }

// Returns the recording's pulses, of any status, that are close in time to one of the places. It
// may have any number of others, since judged pulses are kept for good.
pub fn sightings_near(state: State, name: Str, places: [Place], reach: Reach) -> List<Sighting> {
  proved require places.is_sorted_by(place => place.time_ms)
  claim are_all_saved(state, name, result)
  claim every place in places {
    has_all_between(
      state,
      name,
      result,
      place.time_ms - reach.window_ms,
      place.time_ms + reach.window_ms,
    )
  }

  var sightings = List<Sighting>(), unread = 0
  for at, place in places {
    invariant if at == 0 {
      unread == 0
    } else {
      unread == places[at - 1].time_ms + reach.window_ms + 1
    }

    (from, last) = (max(unread, place.time_ms - reach.window_ms), place.time_ms + reach.window_ms)
    if from > last { continue }
    sightings.append(sightings_between(state, name, from, last))
    unread = last + 1
  }

  sightings
}

fn sightings_between(state: State, name: Str, from: Int, last: Int) -> List<Sighting> {
  claim are_all_saved(state, name, result)
  claim has_all_between(state, name, result, from, last)

  prove every key: PulseKey {
    if key.0 == name and from <= key.1 <= last { is_between(key, (name, from), (name, last)) }
  } by {
    sorts_by_time(name, from, last, key)
  }

  // Ids take much less memory than rows.
  rows = state.candidates.all_by(it => it.pulse).under(name)
  ids = rows.from((name, from)).through((name, last)).keys()
  prove every id in ids { state.candidates.row(id)?.recording == name }
  prove every id: Text {
    if state.candidates.row(id) is some(row)
        and row.recording == name
        and from <= row.pulse.time_ms <= last {
      ids.has(id)
    }
  }

  ids.map(id => sighting_of(state.candidates.get(id) else panic("an indexed row is there")))
}

spec fn is_between(
  key: PulseKey,
  low: store.Prefix<PulseKey>,
  high: store.Prefix<PulseKey>,
) -> Bool {
  not low.follows(key) and (high.follows(key) or high.covers(key))
}

proof fn sorts_by_time(name: Text, from: Int, last: Int, key: PulseKey) {
  require key.0 == name and from <= key.1 <= last
  claim is_between(key, (name, from), (name, last))
}

pub fn sighting_of(candidate: Candidate) -> Sighting {
  Sighting { place: candidate.pulse.place(), beam: candidate.pulse.beam }
}

pub spec fn are_all_saved(state: State, name: Str, sightings: [Sighting]) -> Bool {
  every sighting in sightings {
    any id: Text {
      state.candidates.row(id) is some(row)
        and row.recording == name
        and sighting_of(row) == sighting
    }
  }
}

pub spec fn has_all_between(
  state: State,
  name: Str,
  sightings: [Sighting],
  from: Int,
  last: Int,
) -> Bool {
  every id: Text {
    if state.candidates.row(id) is some(row)
        and row.recording == name
        and from <= row.pulse.time_ms <= last {
      sightings.has(sighting_of(row))
    }
  }
}

pub proof fn sees_same_beams(
  state: State,
  name: Str,
  sightings: [Sighting],
  pulse: Pulse,
  reach: Reach,
) {
  require are_all_saved(state, name, sightings)
  require has_all_between(
    state,
    name,
    sightings,
    pulse.time_ms - reach.window_ms,
    pulse.time_ms + reach.window_ms,
  )
  claim beams_near(state, name, pulse, reach).size()
    == interference.beams_around(sightings, pulse.place(), reach).size()

  seen = interference.beams_around(sightings, pulse.place(), reach)
  near = beams_near(state, name, pulse, reach)

  // The two sets have the same beams.
  prove every beam: Int { seen.has(beam) == near.has(beam) }
  pigeonhole(near.keys(), beam => beam, seen.keys())  // So each fits in the other.
  pigeonhole(seen.keys(), beam => beam, near.keys())  // So neither set is the larger.
}
