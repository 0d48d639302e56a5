// Which pulses of a recording are close enough, in both time and trial, to have the same source.
import graph
import sorted { SortedMap }

pub const max_window_ms = 60_000

pub type Window = Int where 0 <= it <= max_window_ms

// Where a pulse lies in its recording's search.
pub data Place { time_ms: Size, trial: Size }

// How far apart two neighbors may be.
pub data Reach { window_ms: Window, trials: Int } where trials >= 0

pub fn Reach.joins(self, a: Place, b: Place) -> Bool {
  claim result
    == (-@window_ms <= a.time_ms - b.time_ms <= @window_ms
      and -@trials <= a.trial - b.trial <= @trials)

  (a.time_ms - b.time_ms).abs() <= @window_ms and (a.trial - b.trial).abs() <= @trials
}

// Returns a label for each place. Two have the same one just if a chain of neighbors joins them.
//
// It slides a window along the times. The places in it are all close enough in time, so each new
// one only has to be joined to the nearest trial on either side, and the rest are joined through
// those.
pub fn Reach.label_chains(self, places: [Place]) -> List<Size> {
  require places.is_sorted_by(place => place.time_ms)

  var chains = graph.UnionFind.new(), low = 0
  var latest = SortedMap<Int, Size>.new()  // the position of each trial's last place in the window
  for at, place in places {
    while places[low].time_ms < place.time_ms - @window_ms {
      if latest.get(places[low].trial) == low { _ = latest.remove(places[low].trial) }
      low += 1
    }

    below = latest.iter().at_most(place.trial).descending().next()?.value
    above = latest.iter().greater_than(place.trial).next()?.value
    for nearest in [below, above] {
      if nearest is some(other) and @joins(place, places[other]) { _ = chains.union(at, other) }
    }

    _ = latest.put(place.trial, at)
  }

  chains.labels(places.size)
}
