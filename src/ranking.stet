// Pages through the events of every recording, strongest peak first.
import sorted { SortedMap }
import ./candidate { Status }
import ./events { Event }
import ./neighbors { Reach }
import ./paging { Page }
import ./state { State }

// The bits of a candidate's signal-to-noise ratio, and then its id, as in the `strength` index.
type Rank = (u64, Text)

// A step down that index costs several times as much as grouping a pulse, so a long walk through
// large events would be slower than grouping every recording.
const max_steps = 100_000

// Returns one page of the events with this status, each as `show` gives it.
pub fn page<T: Owned + Copy>(
  state: State,
  status: Status,
  reach: Reach,
  from: Str,
  limit: Int,
  show: fn(Event) -> T,
  steps: Int = max_steps,
) -> Page<T> {
  after = read_cursor(from, status)
  var leaders = Leaders<T> { status, reach, after, room: limit + 1 }

  // Usually the strongest candidates soon lead to all of the recordings that the page needs.
  var is_complete = true, steps_left = steps
  rows = state.candidates.all_by(it => it.strength).under(status.name)
  for row in rows.through((status.name, after?.0 else u64.max_value())).reversed() {
    rank = (row.walk_key().1, row.key())
    if leaders.is_too_weak(rank) { break }
    if steps_left == 0 {
      is_complete = false
      break
    }

    steps_left -= 1
    if not leaders.is_past(rank) { leaders.add(state, row.value().recording, show) }
  }

  if not is_complete {
    for name in state.recordings.all().keys() { leaders.add(state, name, show) }
  }

  has_more = leaders.best.size > limit
  if has_more { _ = leaders.best.pop_first() }
  last = if has_more { leaders.best.first() } else { none }
  Page {
    items: leaders.best.values().reversed(),
    next: last.map(entry => "{status.name}.{entry.key.0}.{entry.key.1}"),
  }
}

// As in the other lists, anything but one of this list's own cursors gets the first page.
fn read_cursor(cursor: Str, status: Status) -> Rank? {
  [name, bits, id] = cursor.split('.').list() else return none
  if name != status.name { return none }
  (try bits.to_u64(), id)
}

// The strongest events after the cursor, among the recordings that have been added.
type Leaders<T: Owned> {
  status: Status,
  reach: Reach,
  after: Rank?,
  room: Int,
  added: Set<Text> = Set(),
  best: SortedMap<Rank, T> = SortedMap.new(),
}

// Whether an event with this peak belongs on an earlier page.
fn Leaders.is_past(self, rank: Rank) -> Bool { @after is some(last) and rank >= last }

fn Leaders.is_too_weak(self, rank: Rank) -> Bool {
  @best.size == @room and @best.first() is some(weakest) and rank <= weakest.key
}

fn Leaders.add(edit self, state: State, name: Str, show: fn(Event) -> T) {
  if not @added.add(name) { return }
  found = events.with_status(state, name, @status, @reach)
  var entrants = List<(Rank, Int)>()
  for at, event in found {
    peak = event.peak()
    rank = (peak.pulse.snr.bits(), copy peak.id)
    if not @is_past(rank) and not @is_too_weak(rank) { entrants.push((rank, at)) }
  }

  for (rank, at) in entrants.sorted().last_items(@room) {
    _ = @best.put(rank, show(found[at]))
    if @best.size > @room { _ = @best.pop_first() }
  }
}
