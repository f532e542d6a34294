// The seeds, entries and checks that the tests of several subjects share.

import ./keyless { Entry, Table }

pub const some_seeds: List<u64> = [1, 2, 3, 4, 5, 6, 7, 8]

pub fn numbered(prefix: Str, count: Size) -> List<Text> {
  List.filled_by(count, i => "{prefix} {i}")
}

// The values go round 0, 1, … value_count - 1.
pub fn entries_of(names: [Text], value_count: Int) -> List<Entry> {
  List.filled_by(names.size, i => Entry { key: names[i], value: i % value_count })
}

// The value at each position has that many of the names.
pub fn entries_with(names: [Text], counts: [Int]) -> List<Entry> {
  var entries = List<Entry>()
  for value, count in counts {
    for _ in 0..count { entries.push(Entry { key: names[entries.size], value }) }
  }

  entries
}

pub type Scale = Int where 0 <= it <= 11
pub type Scales = List<Scale> where it.size <= 12

// Each count is zero or a power of two, so that some are far larger than others.
pub fn counts_of(scales: Scales) -> List<Int> { scales.map(scale => (1 << scale) / 2) }

// A test that calls this runs with the table as it is, and again after saving and loading it.
pub fn or_loaded(built: Table) -> Table {
  if each(false, true) { Table.from_bytes(built.to_bytes()) } else { built }
}

// Expects a count to be within four standard deviations of what the chance would give on average.
pub fn expect_likely(count: Int, tries: Int, chance: F64) {
  expected = F64(tries) * chance
  expect (F64(count) - expected).abs() <= 4.0 * (expected * (1.0 - chance)).sqrt()
}
