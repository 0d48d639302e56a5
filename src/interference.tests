const rule = Rule { min_beams: 3, reach: Reach { window_ms: 10, trials: 5 } }

// Each is a time, a beam and a trial.
fn flags(seen: [(Size, Int, Size)]) -> List<Bool> {
  sightings =
    seen.map(((time_ms, beam, trial)) => Sighting { place: Place { time_ms, trial }, beam })
  rule.flag(sightings.map(each => each.place), sightings)
}

expect flags([]).is_empty()

test "one beam counts once, however many trials it saw the pulse at" {
  expect flags([(5, 1, 0), (5, 1, 1), (5, 1, 2), (5, 2, 0)]) == [false, false, false, false]
}

test "the window includes both of its ends, and pulses don't chain beyond it" {
  expect flags([(0, 1, 0), (10, 2, 0), (20, 3, 0), (31, 4, 0)]) == [false, true, false, false]
}

test "the range of trials includes both of its ends, and pulses don't chain beyond it" {
  expect flags([(0, 1, 0), (0, 2, 5), (0, 3, 10), (0, 4, 16)]) == [false, true, false, false]
}

type Small = Int where 0 <= it <= 12

test "flags agree with comparing every pair" (
  seen: List<(Small, Small, Small)>,
  limits: (Small, Small, Small),
) {
  (window_ms, trials, min_beams) = limits
  expected = seen.map(((time_ms, _, trial)) => {
    near = seen.filter(
      other => (other.0 - time_ms).abs() <= window_ms and (other.2 - trial).abs() <= trials
    )
    Set.of(near.map(other => other.1)).size >= min_beams
  })

  sightings =
    seen.map(((time_ms, beam, trial)) => Sighting { place: Place { time_ms, trial }, beam })
  places = sightings.map(each => each.place)
  expect Rule { min_beams, reach: Reach { window_ms, trials } }.flag(places, sightings) == expected
}
