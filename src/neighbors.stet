// Which pulses of a recording are close enough, in both time and trial, to have the same source.
import graph
import sorted { Entry, SortedMap }

pub const max_window_ms = 60_000

pub type Window = Int where 0 <= it <= max_window_ms

// Where a pulse lies in its recording's search.
pub data Place { time_ms: Size, trial: Size }

// How far apart two neighbors may be.
pub data Reach { window_ms: Window, trials: Int } where trials >= 0

pub fn Reach.joins(self, a: Place, b: Place) -> Bool {
  claim result
    == (-@window_ms <= a.time_ms - b.time_ms <= @window_ms
      and -@trials <= a.trial - b.trial <= @trials)

  (a.time_ms - b.time_ms).abs() <= @window_ms and (a.trial - b.trial).abs() <= @trials
}

// Whether there's a label for each place, and neighbors always have the same one.
pub spec fn Reach.keeps_together(self, places: [Place], labels: [Size]) -> Bool {
  labels.size == places.size and every i in 0..places.size {
    every j in 0..places.size {
      if @joins(places[i], places[j]) { labels[i] == labels[j] }
    }
  }
}

spec fn in_time_order(places: [Place]) -> Bool {
  every i in 0..places.size {
    every j in i..places.size { places[i].time_ms <= places[j].time_ms }
  }
}

// `latest` has just the trials of `places[low..high]`, each with its last position there.
spec fn tracks(latest: SortedMap<Int, Size>, places: [Place], low: Int, high: Int) -> Bool {
  latest.is_valid()
    and 0 <= low <= high <= places.size
    and (every trial: Int {
      if latest.get(trial) is some(at) { low <= at < high and places[at].trial == trial }
    })
    and every i in low..high { latest.get(places[i].trial) is some(at) and i <= at }
}

// Returns a label for each place. Two have the same one just if a chain of neighbors joins them.
//
// It slides a window along the times. The places in it are all close enough in time, so each new
// one only has to be joined to the nearest trial on either side, and the rest are joined through
// those.
pub fn Reach.label_chains(self, places: [Place]) -> List<Size> {
  require places.is_sorted_by(place => place.time_ms)
  claim @keeps_together(places, result)

  // Places that share a label can't be parted without parting two neighbors.
  claim every other: List<Size> {
    if @keeps_together(places, other) {
      every i in 0..places.size { result[i] <= i and other[result[i]] == other[i] }
    }
  }

  prove in_time_order(places)
  var chains = graph.UnionFind.new(), low = 0
  var latest = SortedMap<Int, Size>.new()
  for at, place in places {
    invariant tracks(latest, places, low, at)
    invariant if at < places.size {
      every i in 0..low { places[i].time_ms < places[at].time_ms - @window_ms }
    }

    invariant @has_joined(chains, places, at)
    invariant @joins_only_chains(chains, places)

    while places[low].time_ms < place.time_ms - @window_ms {
      invariant tracks(latest, places, low, at)
      invariant every i in 0..low { places[i].time_ms < place.time_ms - @window_ms }

      if latest.get(places[low].trial) == low { _ = latest.remove(places[low].trial) }
      low += 1
    }

    spec earlier = chains
    below = nearest_below(latest, place.trial)?.value
    above = nearest_above(latest, place.trial)?.value
    if below is some(other) and @joins(place, places[other]) { _ = chains.union(at, other) }
    if above is some(other) and @joins(place, places[other]) { _ = chains.union(at, other) }

    // An earlier neighbor is also a neighbor of the nearest place on its side, so it's joined too.
    prove every i in 0..at {
      if @joins(places[i], place) { chains.smallest_in_set(i) == chains.smallest_in_set(at) }
    } by {
      prove low <= i and latest.get(places[i].trial) is not none
      nearest = (if places[i].trial <= place.trial { below } else { above })
      prove nearest is some(other)
        and low <= other < at
        and @joins(place, places[other])
        and @joins(places[i], places[other])
      prove nearest is some(other) and earlier.smallest_in_set(i) == earlier.smallest_in_set(other)
    }

    _ = latest.put(place.trial, at)
  }

  chains.labels(places.size)
}

// All neighbors among the first `count` places are in one set.
spec fn Reach.has_joined(self, chains: graph.UnionFind, places: [Place], count: Int) -> Bool {
  0 <= count <= places.size and every i in 0..count {
    every j in 0..count {
      if @joins(places[i], places[j]) { chains.smallest_in_set(i) == chains.smallest_in_set(j) }
    }
  }
}

spec fn Reach.joins_only_chains(self, chains: graph.UnionFind, places: [Place]) -> Bool {
  every other: List<Size> {
    if @keeps_together(places, other) {
      every i in 0..places.size {
        0 <= chains.smallest_in_set(i) <= i and other[chains.smallest_in_set(i)] == other[i]
      }
    }
  }
}

// Returns the entry with the highest key that's at most `trial`.
fn nearest_below(latest: SortedMap<Int, Size>, trial: Int) -> Entry<Int, Size>? {
  proved require latest.is_valid()
  claim if result is some(found) { found.key <= trial and latest.get(found.key) == found.value }
  claim every entry in latest.entries() {
    if entry.key <= trial { result is some(found) and entry.key <= found.key }
  }

  latest.iter().at_most(trial).descending().next()
}

// Returns the entry with the lowest key that's above `trial`.
fn nearest_above(latest: SortedMap<Int, Size>, trial: Int) -> Entry<Int, Size>? {
  proved require latest.is_valid()
  claim if result is some(found) { found.key > trial and latest.get(found.key) == found.value }
  claim every entry in latest.entries() {
    if entry.key > trial { result is some(found) and entry.key >= found.key }
  }

  latest.iter().greater_than(trial).next()
}
