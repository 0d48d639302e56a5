const rule = Rule { min_beams: 3, window_ms: 10 }

fn flags(seen: [(Size, Int)]) -> List<Bool> {
  rule.flag(seen.map(((time_ms, beam)) => Sighting { time_ms, beam }))
}

expect flags([]).is_empty()

test "one beam counts once, however many trials it saw the pulse at" {
  expect flags([(5, 1), (5, 1), (5, 1), (5, 2)]) == [false, false, false, false]
}

test "the window includes both of its ends, and pulses don't chain beyond it" {
  expect flags([(0, 1), (10, 2), (20, 3), (31, 4)]) == [false, true, false, false]
}
