// An event is the candidates of one recording and status that chains of neighbors join. Events
// aren't saved. They're worked out for each request, so they always follow the rows and the
// settings.
import codec
import error
import sha256 { Sha256 }
import ./candidate { Candidate, Pulse, Status }
import ./neighbors { Reach }
import ./state { State }

// A candidate's id and its pulse.
pub data Member { id: Text, pulse: Pulse }

// Its members are in order of time, beam and trial.
pub data Event { recording: Text, status: Status, members: List<Member> } where members.size > 0

// The strongest member, or the first of several.
pub fn Event.peak(self) -> read Member {
  @members.max_by(member => member.pulse.snr) else panic("an event has a member")
}

pub fn Event.peak_in(self, state: State) -> Candidate {
  state.candidates.get(@peak().id) else panic("an event's candidates are saved")
}

pub fn Event.first_ms(self) -> Int { @members[0].pulse.time_ms }

pub fn Event.last_ms(self) -> Int { @members[@members.size - 1].pulse.time_ms }

// The peak's id says where to look for the event, and the digest says whether it's still the same.
pub fn Event.id(self) -> Text {
  var hash = Sha256.new()
  hash.add(@status.name)
  for member in @members {
    hash.add(" ")
    hash.add(member.id)
  }

  "{@peak().id}-{codec.hex(hash.digest()[..16])}"
}

// Returns a recording's events that have this status.
pub fn with_status(state: State, name: Str, status: Status, reach: Reach) -> List<Event> {
  members = members_of(state, name, status)
  labels = reach.label_chains(members.map(member => member.pulse.place()))
  var chains = Map<Size, List<Member>>()
  for at, member in take members { chains.get_or_insert(labels[at], []).push(member) }
  chains.map((_, chain) => Event { recording: name, status, members: chain })
}

fn members_of(state: State, name: Str, status: Status) -> List<Member> {
  rows = match status {
    :unresolved | :follow_up => state.candidates.all_with_key(it => it.protecting, name)
    :interference => state.candidates.all_with_key(it => it.dismissed, name)
    :rejected | :archived => state.candidates.all_with_key(it => it.closed, name)
  }

  var members = List<Member>()
  for row in rows {
    candidate = row.value()
    if candidate.status == status {
      members.push(Member { id: row.key(), pulse: candidate.pulse })
    }
  }

  members.sort_by(member => (member.pulse.time_ms, member.pulse.beam, member.pulse.trial))
  members
}

// Returns the event with this id, or fails with 409 if no event has it now.
pub fn find(state: State, id: Str, reach: Reach) -> Event {
  if holding(state, id.cut('-').0, reach) is some(event) and event.id() == id { return event }
  fail error.conflict("no event has that id now, so list the events again", "event_changed")
}

// Returns the event that a candidate is in, or none if there's no such candidate.
pub fn holding(state: State, id: Str, reach: Reach) -> Event? {
  candidate = try state.candidates.get(id)
  with_status(state, candidate.recording, candidate.status, reach)
    .first_where(event => event.members.any(member => member.id == id))
}
