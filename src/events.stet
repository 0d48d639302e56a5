// An event is the candidates of one recording and status that chains of neighbors join. Events
// aren't saved. They're worked out for each request, so they always follow the rows and the
// settings.
import codec
import error
import sha256 { Sha256 }
import ./candidate { Candidate, Pulse, Status }
import ./neighbors { Reach }
import ./state { State }

// A candidate's id and its pulse.
pub data Member { id: Text, pulse: Pulse }

// Its members are in order of time, beam and trial.
pub data Event { recording: Text, status: Status, members: List<Member> } where members.size > 0

// The strongest member, or the first of several.
pub fn Event.peak(self) -> read Member {
  @members.max_by(member => member.pulse.snr) else panic("an event has a member")
}

pub fn Event.first_ms(self) -> Int { @members[0].pulse.time_ms }

pub fn Event.last_ms(self) -> Int { @members[@members.size - 1].pulse.time_ms }

// The peak's id says where to look for the event, and the digest says whether it's still the same.
pub fn Event.id(self) -> Text {
  var hash = Sha256.new()
  hash.add(@status.name)
  for member in @members {
    hash.add(" ")
    hash.add(member.id)
  }

  "{@peak().id}-{codec.hex(hash.digest()[..16])}"
}

pub fn in_recording(state: State, name: Str, reach: Reach) -> List<Event> {
  var by_status = Map<Status, List<Member>>()
  for row in state.candidates.all_by(it => it.pulse).under(name) {
    Candidate { status, pulse, .. } = row.value()
    by_status.get_or_insert(status, []).push(Member { id: row.key(), pulse })
  }

  var found = List<Event>()
  for status, members in by_status { found.append(group(name, status, members, reach)) }
  found
}

// Returns the event with this id, or fails with 409 if no event has it now.
pub fn find(state: State, id: Str, reach: Reach) -> Event {
  if holding(state, id.cut('-').0, reach) is some(event) and event.id() == id { return event }
  fail error.conflict("no event has that id now, so list the events again", "event_changed")
}

// Returns the event that a candidate is in, or none if there's no such candidate.
pub fn holding(state: State, id: Str, reach: Reach) -> Event? {
  candidate = try state.candidates.get(id)
  group(candidate.recording, candidate.status, stretch(state, candidate, reach), reach)
    .first_where(event => event.members.any(member => member.id == id))
}

// Returns the candidates with this one's recording and status, as far to each side of it as their
// times go on with no gap longer than the window. No chain crosses such a gap, so they make up
// whole events, and the rest of the recording needn't be read.
fn stretch(state: State, candidate: Candidate, reach: Reach) -> List<Member> {
  var members = side_of(state, candidate, reach, is_earlier: true)
  members.reverse()
  members.append(side_of(state, candidate, reach, is_earlier: false))
  members
}

// One side of a stretch, nearest first. The later side begins with the candidate itself.
fn side_of(state: State, start: Candidate, reach: Reach, is_earlier: Bool) -> List<Member> {
  key = (start.recording, start.pulse.time_ms, start.pulse.beam, start.pulse.trial)
  rows = state.candidates.all_by(it => it.pulse).under(start.recording)
  var members = List<Member>(), reached_ms = start.pulse.time_ms
  for row in if is_earlier { rows.before(key).reversed() } else { rows.from(key) } {
    Candidate { status, pulse, .. } = row.value()
    if (pulse.time_ms - reached_ms).abs() > reach.window_ms { break }
    if status != start.status { continue }
    members.push(Member { id: row.key(), pulse })
    reached_ms = pulse.time_ms
  }

  members
}

// The members have to be in order of time, beam and trial.
fn group(recording: Str, status: Status, members: [Member], reach: Reach) -> List<Event> {
  labels = reach.label_chains(members.map(member => member.pulse.place()))
  var chains = Map<Size, List<Member>>()
  for at, member in members { chains.get_or_insert(labels[at], []).push(member) }
  chains.map((_, chain) => Event { recording, status, members: chain })
}
