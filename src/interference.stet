// Tells local interference from a pulse in the sky. A source in the sky lights up a few neighboring
// beams, while a transmitter near the telescope reaches many of them at once.
import ./neighbors { Place, Reach }

// A pulse is interference if it and its own neighbors are in at least `min_beams` different beams.
pub data Rule { min_beams: Int, reach: Reach }

pub data Sighting { place: Place, beam: Int }

pub spec fn beams_around(sightings: [Sighting], place: Place, reach: Reach) -> SpecSet<Int> {
  opaque

  claim every beam: Int {
    result.has(beam)
      == any other in sightings { other.beam == beam and reach.joins(other.place, place) }
  }

  claim result.size() <= sightings.size

  SpecSet.of(sightings.filter(other => reach.joins(other.place, place)).map(other => other.beam))
}

// Returns whether a pulse at each of the places is interference. `sightings` includes their own.
pub fn Rule.flag(self, places: [Place], sightings: [Sighting]) -> List<Bool> {
  claim result.size == places.size
  claim every i in 0..places.size {
    result[i] == (beams_around(sightings, places[i], @reach).size() >= @min_beams)
  }

  flagged = Set.of(crowded(places, sightings, @reach, @min_beams, splits_time: true))
  places.map(place => flagged.has(place))
}

// Returns the places that have sightings from `needed` beams within reach.
//
// Comparing every pair would take minutes. So this counts a beam just once if it reaches all of the
// places, drops the sightings that reach none, and passes the rest to each half of the places. The
// halves are by time and by trial in turn, which keeps the work within n√n for any settings.
fn crowded(
  take places: List<Place>,
  sightings: [Sighting],
  reach: Reach,
  needed: Int,
  splits_time: Bool,
) -> List<Place> {
  claim every place: Place {
    result.has(place)
      == ((old places).has(place) and beams_around(sightings, place, reach).size() >= needed)
  }

  claim terminates
  decreases places.size

  if places.is_empty() or sightings.size < needed { return [] }
  (counted, rest) = area_of(places).sift(sightings, reach)
  if counted >= needed { return places }
  if places.size == 1 { return [] }
  (lower, upper) = halves(places, splits_time)

  // allow(deep-input): each call has half as many places.
  crowded(lower, rest, reach, needed - counted, not splits_time)
    + crowded(upper, rest, reach, needed - counted, not splits_time)
}

// The times and trials between two corners.
data Area { low: Place, high: Place }

spec fn Area.has(self, place: Place) -> Bool {
  @low.time_ms <= place.time_ms <= @high.time_ms and @low.trial <= place.trial <= @high.trial
}

fn area_of(places: [Place]) -> Area {
  require places.size > 0
  claim every place in places { result.has(place) }
  claim if places.size == 1 { result.low == result.high }

  var low = places[0], high = places[0]
  for place in places {
    low = Place { time_ms: min(low.time_ms, place.time_ms), trial: min(low.trial, place.trial) }
    high = Place { time_ms: max(high.time_ms, place.time_ms), trial: max(high.trial, place.trial) }
  }

  Area { low, high }
}

// Returns how many beams reach the whole area, and the other beams' sightings that reach some of
// it.
fn Area.sift(self, sightings: [Sighting], reach: Reach) -> (Size, List<Sighting>) {
  claim every place: Place {
    if @has(place) {
      beams_around(sightings, place, reach).size()
        == result.0 + beams_around(result.1, place, reach).size()
    }
  }

  claim if @low == @high { result.1.is_empty() }

  everywhere = sightings.filter(seen => @is_all_near(seen.place, reach))
  counted = Set.of(everywhere.map(seen => seen.beam))
  rest = sightings.filter(seen => @is_partly_near(seen.place, reach) and not counted.has(seen.beam))

  // Each beam that reaches a place has been counted or is in the rest, and never both.
  prove every place: Place {
    if @has(place) {
      beams_around(sightings, place, reach).size()
        == counted.size + beams_around(rest, place, reach).size()
    }
  } by {
    // Each neighbor's beam has been counted already, or is left to be.
    prove every seen in sightings {
      if reach.joins(seen.place, place) { counted.has(seen.beam) or rest.has(seen) }
    }

    sizes_add_up(beams_around(sightings, place, reach), counted, beams_around(rest, place, reach))
  }

  (counted.size, rest)
}

proof fn sizes_add_up(whole: SpecSet<Int>, first: Set<Int>, second: SpecSet<Int>) {
  require every beam: Int { whole.has(beam) == (first.has(beam) or second.has(beam)) }
  require every beam: Int { not (first.has(beam) and second.has(beam)) }
  claim whole.size() == first.size + second.size()

  pigeonhole(whole.keys(), beam => beam, first.keys() + second.keys())
  pigeonhole(first.keys() + second.keys(), beam => beam, whole.keys())
}

fn Area.is_all_near(self, place: Place, reach: Reach) -> Bool {
  reach.joins(place, @low) and reach.joins(place, @high)
}

fn Area.is_partly_near(self, place: Place, reach: Reach) -> Bool {
  time_ms = max(@low.time_ms, min(place.time_ms, @high.time_ms))
  trial = max(@low.trial, min(place.trial, @high.trial))
  reach.joins(place, Place { time_ms, trial })
}

fn halves(take places: List<Place>, by_time: Bool) -> (List<Place>, List<Place>) {
  require places.size > 1
  claim result.0.size < old places.size and result.1.size < old places.size
  claim every place: Place {
    (old places).has(place) == (result.0.has(place) or result.1.has(place))
  }

  places.sort_by_int(place => if by_time { place.time_ms } else { place.trial })
  upper = places.split_off(places.size / 2)
  (places, upper)
}
