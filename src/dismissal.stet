// Dismissing the saved pulses that interference.stet finds to be interference.
import ./candidate { Candidate }
import ./events
import ./interference
import ./nearby
import ./promises { beams_near }
import ./state { State }

// This tests all of a recording's unresolved pulses, since several machines may each report part of
// the same interference.
pub fn dismiss_interference(edit state: State, name: Str, rule: interference.Rule) {
  claim identical(state.recordings, (old state).recordings)
  claim every id: Text {
    is_vetted((old state).candidates.row(id), state.candidates.row(id), name)
  }

  claim every id: Text {
    (state.candidates.row(id) is none) == ((old state).candidates.row(id) is none)
  }

  // Of its unresolved pulses, exactly those that enough beams saw are dismissed.
  claim every id: Text {
    if (old state).candidates.row(id) is some(was)
        and was.recording == name
        and was.status is :unresolved {
      (state.candidates.row(id)?.status == :interference)
        == (beams_near(state, name, was.pulse, rule.reach).size() >= rule.min_beams)
    }
  }

  members = events.members_of(state, name, :unresolved)
  places = members.map(member => member.pulse.place())
  sightings = nearby.sightings_near(state, name, places, rule.reach)
  is_interference = rule.flag(places, sightings)
  for at, member in members {
    invariant every each: Text {
      is_vetted((old state).candidates.row(each), state.candidates.row(each), name)
    }

    invariant every each: Text {
      if (old state).candidates.row(each)?.status == :unresolved {
        (state.candidates.row(each)?.status == :interference)
          == any i in 0..at { members[i].id == each and is_interference[i] }
      }
    }

    if is_interference[at] {
      _ = state.candidates.update(member.id, candidate => { candidate.status = :interference })
    }
  }

  // Dismissing moved no pulse, so the beams that `flag` counted are the ones in the table.
  prove every member in members {
    beams_near(state, name, member.pulse, rule.reach).size()
      == interference.beams_around(sightings, member.pulse.place(), rule.reach).size()
  } by {
    nearby.sees_same_beams(state, name, sightings, member.pulse, rule.reach)
  }
}

// All that a report on `name` may do to a candidate that it keeps: add it, dismiss it, or both.
pub spec fn is_vetted(was: Candidate?, now: Candidate?, name: Str) -> Bool {
  later = now else return was is none
  earlier = was else return later.recording == name and later.status is :unresolved | :interference
  identical(later, earlier)
    or (earlier.recording == name
      and earlier.status is :unresolved
      and identical(later, Candidate { ..earlier, status: :interference }))
}
