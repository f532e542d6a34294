test "any number of keys gets more cells than keys, but not many more" (key_count: KeyCount) {
  cell_count = Layout.for_keys(key_count).cell_count()
  expect key_count < cell_count <= key_count * 13 / 10 + 32
}

test "large tables have under 1.12 cells for each key" {
  key_count = each(10_000_000, max_keys)
  expect Layout.for_keys(key_count).cell_count() < key_count * 112 / 100
}

test "a key's cells are in three segments in a row" (key_count: KeyCount, hash: u64) {
  layout = Layout.for_keys(key_count)
  segments = layout.cells_of(hash).map(cell => cell / layout.segment_size)
  first = segments[0]
  expect segments == [first, first + 1, first + 2] and first < layout.window_count
}

test "every cell gets used" {
  layout = Layout { segment_size: 7, window_count: 5 }
  var used = Set<Int>(), state = u64(0)
  for _ in 0..1000 { used.extend(layout.cells_of(splitmix.next(edit state))) }
  expect used.size == 49
}
