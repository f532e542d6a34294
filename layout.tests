import ./version_1

test "any number of keys gets more cells than keys, but not many more" (key_count: KeyCount) {
  cell_count = Layout.for_keys(key_count).cell_count()
  expect key_count < cell_count <= key_count * 13 / 10 + 32
}

test "a table has windows exactly when it has enough keys for them" (key_count: KeyCount) {
  for count in [key_count, 19_999, 20_000, max_keys - key_count] {
    expect (Layout.for_keys(count).window_count > 1) == (count >= 20_000)
  }
}

test "large tables have under 1.12 cells for each key" {
  key_count = each(10_000_000, max_keys)
  expect Layout.for_keys(key_count).cell_count() < key_count * 112 / 100
}

test "a key's cells are in three segments in a row" (key_count: KeyCount, hash: u64) {
  layout = Layout.for_keys(key_count)
  segments = layout.cells_of(hash).map(cell => cell / layout.segment_size)
  first = segments[0]
  expect segments == [first, first + 1, first + 2] and first < layout.window_count
}

test "every cell gets used" {
  layout = Layout { segment_size: 7, window_count: 5 }
  var used = Set<Int>(), state = u64(0)
  for _ in 0..1000 { used.extend(layout.cells_of(splitmix.next(edit state))) }
  expect used.size == 49
}

// A table that's too large to keep as a sample has to go on loading too.
test "a hash points to the cells that it did in version 1, in a layout of any size" (seed: u64) {
  (segment_size, window_count) =
    each((1, 1), (8, 1), (7, 2), (878, 26), (32_000, 347), (1 << 30, 2), (1, (1 << 32) - 2))
  layout = Layout { segment_size: u32(segment_size), window_count: u32(window_count) }
  for hash in [0, u64.max_value(), seed, splitmix.mix(seed)] {
    expect layout.cells_of(hash).map(cell => Int(cell))
      == version_1.cells_of(hash, segment_size, window_count)
  }
}
