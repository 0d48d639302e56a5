// Each is a time and a trial.
fn labels(places: [(Size, Size)], reach: Reach = Reach { window_ms: 10, trials: 5 }) -> List<Size> {
  reach.label_chains(places.map(((time_ms, trial)) => Place { time_ms, trial }))
}

expect labels([]).is_empty()

test "neighbors are close in both time and trial, and chain" {
  expect labels([(0, 0), (10, 5), (20, 10), (20, 16), (31, 10)]) == [0, 0, 0, 3, 4]
}

test "a later place joins two chains" { expect labels([(0, 0), (0, 10), (10, 5)]) == [0, 0, 0] }

test "a trial that has left the window doesn't hide one that's still in it" {
  expect labels([(0, 4), (11, 0), (11, 5)]) == [0, 1, 1]
}

type Small = Int where 0 <= it <= 20
type Few = Int where 0 <= it <= 6

test "chains agree with comparing every pair" (
  drawn: List<(Small, Small)>,
  window_ms: Few,
  trials: Few,
) {
  places: List<(Size, Size)> =
    drawn.sorted_by(place => place.0).map(((time, trial)) => (Size(time), Size(trial)))
  var expected = List.filled_by(places.size, i => Size(i))
  for i, a in places {
    for j, b in places {
      if (a.0 - b.0).abs() > window_ms or (a.1 - b.1).abs() > trials { continue }
      (kept, lost) = (min(expected[i], expected[j]), max(expected[i], expected[j]))
      expected = expected.map(label => if label == lost { kept } else { label })
    }
  }

  expect labels(places, Reach { window_ms, trials }) == expected
}
