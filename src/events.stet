// An event is the candidates of one recording and status that chains of neighbors join. Events
// aren't saved. They're worked out for each request, so they always follow the rows and the
// settings.
import codec
import sha256 { Sha256 }
import ./candidate { Candidate, Pulse, Status }
import ./neighbors { Reach }
import ./state { State }

// A candidate's id and its pulse.
pub data Member { id: Text, pulse: Pulse }

// Its members are in order of time, beam and trial.
pub data Event { recording: Text, status: Status, members: List<Member> } where members.size > 0

// The strongest member, or the first of several.
pub fn Event.peak(self) -> read Member {
  @members.max_by(member => member.pulse.snr) else panic("an event has a member")
}

// The peak's id says where to look for the event, and the digest says whether it's still the same.
pub fn Event.id(self) -> Text {
  var hash = Sha256.new()
  hash.add(@status.name)
  for member in @members {
    hash.add(" ")
    hash.add(member.id)
  }

  "{@peak().id}-{codec.hex(hash.digest()[..16])}"
}

pub fn in_recording(state: State, name: Str, reach: Reach) -> List<Event> {
  var by_status = Map<Status, List<Member>>()
  for row in state.candidates.all_by(it => it.pulse).under(name) {
    Candidate { status, pulse, .. } = row.value()
    by_status.get_or_insert(status, []).push(Member { id: row.key(), pulse })
  }

  var found = List<Event>()
  for status, members in by_status { found.append(group(name, status, members, reach)) }
  found
}

// The members have to be in order of time, beam and trial.
fn group(recording: Str, status: Status, members: [Member], reach: Reach) -> List<Event> {
  labels = reach.label_chains(members.map(member => member.pulse.place()))
  var chains = Map<Size, List<Member>>()
  for at, member in members { chains.get_or_insert(labels[at], []).push(member) }
  chains.map((_, chain) => Event { recording, status, members: chain })
}
