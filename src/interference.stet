// Tells local interference from a pulse in the sky. A source in the sky lights up a few neighboring
// beams, while a transmitter near the telescope reaches many of them at once.

pub const max_window_ms = 60_000

pub type Window = Int where 0 <= it <= max_window_ms

// A pulse is interference if at least `min_beams` different beams, counting its own, saw a pulse
// within `window_ms` of it.
pub data Rule { min_beams: Int, window_ms: Window }

pub data Sighting { time_ms: Size, beam: Int }

pub spec fn beams_between(sightings: [Sighting], earliest: Int, latest: Int) -> SpecSet<Int> {
  claim every beam: Int {
    result.has(beam) == any i in 0..sightings.size {
      sightings[i].beam == beam and earliest <= sightings[i].time_ms <= latest
    }
  }

  SpecSet.of(
    sightings.filter(other => earliest <= other.time_ms <= latest).map(other => other.beam)
  )
}

spec fn Rule.is_met_at(self, sightings: [Sighting], time_ms: Int) -> Bool {
  beams_between(sightings, time_ms - @window_ms, time_ms + @window_ms).size() >= @min_beams
}

spec fn in_time_order(sightings: [Sighting]) -> Bool {
  every i in 0..sightings.size {
    every j in i..sightings.size { sightings[i].time_ms <= sightings[j].time_ms }
  }
}

// `last_seen` has just the beams of `sightings[low..high]`, each with its last position there.
spec fn tracks(last_seen: Map<Int, Int>, sightings: [Sighting], low: Int, high: Int) -> Bool {
  0 <= low <= high <= sightings.size
    and (every beam, at in last_seen { low <= at < high and sightings[at].beam == beam })
    and every i in low..high { last_seen.get(sightings[i].beam) is some(at) and i <= at }
}

// Returns whether each sighting is interference. It slides one window along them.
pub fn Rule.flag(self, sightings: [Sighting]) -> List<Bool> {
  require sightings.is_sorted_by(sighting => sighting.time_ms)
  claim result.size == sightings.size
  claim every i in 0..sightings.size { result[i] == @is_met_at(sightings, sightings[i].time_ms) }

  prove in_time_order(sightings)
  var flags = List<Bool>(), last_seen = Map<Int, Int>(), low = 0, high = 0
  for at, sighting in sightings {
    // The window is `sightings[low..high]`, and neither end has gone too far for this sighting.
    invariant tracks(last_seen, sightings, low, high)
    invariant if at < sightings.size {
      (every i in 0..low { sightings[i].time_ms < sightings[at].time_ms - @window_ms })
        and every i in 0..high { sightings[i].time_ms <= sightings[at].time_ms + @window_ms }
    }

    (earliest, latest) = (sighting.time_ms - @window_ms, sighting.time_ms + @window_ms)
    while high < sightings.size and sightings[high].time_ms <= latest {
      invariant every i in 0..high { sightings[i].time_ms <= latest }

      last_seen[sightings[high].beam] = high
      high += 1
    }

    while sightings[low].time_ms < earliest {
      // The window never drops this sighting itself.
      invariant tracks(last_seen, sightings, low, high) and low <= at < high

      beam = sightings[low].beam
      if last_seen.get(beam) == low { _ = last_seen.swap_remove(beam) }
      low += 1
    }

    spec near = beams_between(sightings, earliest, latest)
    prove every beam: Int { near.has(beam) == last_seen.has(beam) }
    proof pigeonhole(near.keys(), beam => beam, last_seen.keys())
    proof pigeonhole(last_seen.keys(), beam => beam, near.keys())
    flags.push(last_seen.size >= @min_beams)
  }

  flags
}
