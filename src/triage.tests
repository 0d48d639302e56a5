// Each offer is its name, its bytes and its pending trials. The first is the oldest.
fn chosen_from(rows: [(Str, ByteCount, Size)], needed: Int) -> List<Text> {
  var offers = List<Offer>()
  for age, (name, bytes, pending_trials) in rows {
    offers.push(Offer { name, bytes, pending_trials, added_at: Moment.from_ms(age) })
  }

  choose(offers.reversed(), needed).map(offer => offer.name).sorted()
}

expect chosen_from([], 10).is_empty()

test "the oldest fully searched recordings go, and only until there's room" {
  rows: List<(Str, ByteCount, Size)> = [("partly", 10, 1), ("x", 10, 0), ("y", 10, 0), ("z", 10, 0)]
  expect chosen_from(rows, 0).is_empty()
  expect chosen_from(rows, 10) == ["x"]
  expect chosen_from(rows, 11) == ["x", "y"]
  expect chosen_from(rows, 31) == ["partly", "x", "y", "z"]
  expect chosen_from(rows, 41) == ["x", "y", "z"]
}

test "of the partly searched, those with the fewest trials to lose go, the older first" {
  rows: List<(Str, ByteCount, Size)> = [("fresh", 10, 90), ("old", 10, 5), ("new", 10, 5)]
  expect chosen_from(rows, 10) == ["old"]
  expect chosen_from(rows, 20) == ["new", "old"]
}

test "a small recording is spared when a large one has to go anyway" {
  expect chosen_from([("small", 10, 1), ("large", 100, 50)], 60) == ["large"]
}
