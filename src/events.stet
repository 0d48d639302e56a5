// An event is the candidates of one recording and status that chains of neighbors join. Events
// aren't saved. They're worked out for each request, so they always follow the rows and the
// settings.
import codec
import error
import sha256 { Sha256 }
import ./candidate { Candidate, Pulse, Status }
import ./neighbors { Reach }
import ./state { State }

// A candidate's id and its pulse.
pub data Member { id: Text, pulse: Pulse }

// Its members are in order of time, beam and trial.
pub data Event { recording: Text, status: Status, members: List<Member> } where members.size > 0

// The strongest member, or the first of several.
pub fn Event.peak(self) -> read Member {
  claim @has(result.id)

  @members.max_by(member => member.pulse.snr) else panic("an event has a member")
}

pub fn Event.peak_in(self, state: State) -> Candidate {
  state.candidates.get(@peak().id) else panic("an event's candidates are saved")
}

pub fn Event.first_ms(self) -> Int { @members[0].pulse.time_ms }

pub fn Event.last_ms(self) -> Int { @members[@members.size - 1].pulse.time_ms }

// The peak's id says where to look for the event, and the digest says whether it's still the same.
pub fn Event.id(self) -> Text {
  var hash = Sha256.new()
  hash.add(@status.name)
  for member in @members {
    hash.add(" ")
    hash.add(member.id)
  }

  "{@peak().id}-{codec.hex(hash.digest()[..16])}"
}

pub spec fn Event.has(self, id: Str) -> Bool {
  any member in @members { member.id == id }
}

// Each of its members is a saved candidate, with its recording and its status.
pub spec fn Event.is_in(self, state: State) -> Bool {
  every member in @members { is_saved(state, member, @recording, @status) }
}

spec fn is_saved(state: State, member: Member, name: Str, status: Status) -> Bool {
  state.candidates.row(member.id) is some(row)
    and row.recording == name
    and row.status == status
    and identical(row.pulse, member.pulse)
}

spec fn belongs(state: State, id: Str, name: Str, status: Status) -> Bool {
  state.candidates.row(id) is some(row) and row.recording == name and row.status == status
}

// Returns a recording's events that have this status.
pub fn with_status(state: State, name: Str, status: Status, reach: Reach) -> List<Event> {
  claim every event in result {
    event.recording == name and event.status == status and event.is_in(state)
  }

  // Each such candidate is in one of them, and neither it nor a neighbor is in another.
  claim every id: Text {
    if belongs(state, id, name, status) {
      any event in result { event.has(id) }
    }
  }

  claim every i in 0..result.size {
    every j in 0..result.size {
      i == j or are_apart(result[i].members, result[j].members, reach)
    }
  }

  members = members_of(state, name, status)
  chains(members, reach).map(chain => Event { recording: name, status, members: chain })
}

spec fn are_apart(first: [Member], second: [Member], reach: Reach) -> Bool {
  every a in first {
    every b in second { not reach.joins(a.pulse.place(), b.pulse.place()) }
  }
}

fn chains(members: [Member], reach: Reach) -> List<List<Member>> {
  proved require members.is_sorted_by(member => member.pulse.time_ms)
  claim every chain in result {
    chain.size > 0 and every member in chain {
      any each in members { identical(each, member) }
    }
  }

  claim every member in members {
    any chain in result {
      any each in chain { identical(each, member) }
    }
  }

  claim every i in 0..result.size {
    every j in 0..result.size { i == j or are_apart(result[i], result[j], reach) }
  }

  labels = reach.label_chains(members.map(member => member.pulse.place()))
  var by_label = Map<Size, List<Member>>()
  for at, member in members {
    invariant every label, chain in by_label {
      chain.size > 0 and every each in chain {
        any i in 0..at { labels[i] == label and identical(members[i], each) }
      }
    }

    invariant every i in 0..at {
      by_label.get(labels[i]) is some(chain) and any each in chain { identical(each, members[i]) }
    }

    by_label.get_or_insert(labels[at], []).push(member)
  }

  by_label.values()
}

// Returns the recording's candidates that have this status, by time, beam and trial.
pub fn members_of(state: State, name: Str, status: Status) -> List<Member> {
  claim every member in result { is_saved(state, member, name, status) }
  claim every id: Text {
    if belongs(state, id, name, status) {
      any member in result { member.id == id }
    }
  }

  claim result.is_sorted_by(member => member.pulse.time_ms)

  rows = match status {
    :unresolved | :follow_up => state.candidates.all_with_key(it => it.protecting, name)
    :interference => state.candidates.all_with_key(it => it.dismissed, name)
    :rejected | :archived => state.candidates.all_with_key(it => it.closed, name)
  }

  var members = List<Member>()
  for row in rows {
    invariant every member in members { is_saved(state, member, name, status) }
    invariant every id: Text {
      if belongs(state, id, name, status) {
        _rest.rows_left().has(id) or any member in members { member.id == id }
      }
    }

    candidate = row.value()
    if candidate.status == status {
      members.push(Member { id: row.key(), pulse: candidate.pulse })
    }
  }

  members.sort_by(member => (member.pulse.time_ms, member.pulse.beam, member.pulse.trial))
  members
}

// Returns the event with this id, or fails with 409 if no event has it now.
pub fn find(state: State, id: Str, reach: Reach) -> Event {
  claim if succeeds { result.id() == id and result.is_in(state) }

  if holding(state, id.cut('-').0, reach) is some(event) and event.id() == id { return event }
  fail error.conflict("no event has that id now, so list the events again", "event_changed")
}

// Returns the event that a candidate is in, or none if there's no such candidate.
pub fn holding(state: State, id: Str, reach: Reach) -> Event? {
  claim (result is none) == (state.candidates.row(id) is none)
  claim if result is some(event) { event.has(id) and event.is_in(state) }

  candidate = try state.candidates.get(id)
  with_status(state, candidate.recording, candidate.status, reach)
    .first_where(event => event.members.any(member => member.id == id))
}
