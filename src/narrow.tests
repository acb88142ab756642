test "numbers come back as they went in, however the list has had to widen" (
  batches: List<List<Natural>>,
) {
  var list = NarrowList(0, 0)
  for batch in batches { list.extend(batch.map(n => n)) }
  expect List.filled_by(list.size, at => list.get(at)) == batches.flatten()
}

test "setting a number leaves its neighbors alone" (
  largest: Natural,
  changes: List<(u8, Natural)>,
) {
  var list = NarrowList(5, largest), plain = List.filled(5, 0)
  for (at, value) in changes {
    list.set(at % 5, min(value, largest))
    plain[at % 5] = min(value, largest)
  }

  expect List.filled_by(5, at => list.get(at)) == plain
}
