// Counts the seeds that stall in tables that are too large for peeling.tests. The claims would
// still hold if a change to the layout's curves, or to a weighted table's plan, made most of them
// stall.

import keyless { Entry, Kind }

fn stalls(entries: [Entry], seed: u64, kind: Kind, default: Int?) -> Bool {
  _ = keyless.build(entries, [seed], kind: kind, default: default) catch :every_seed_stalled {
    return true
  }

  false
}

// `counts` has the number of keys for each value.
fn count_stalls(counts: [Int], kind: Kind, seeds: [u64], default: Int? = none) {
  names = List.filled_by(counts.sum(), i => "name {i}")
  var entries = List<Entry>()
  for value, count in counts {
    for _ in 0..count { entries.push(Entry { key: names[entries.size], value }) }
  }

  stalled = seeds.count(seed => stalls(entries, seed, kind, default))
  Console.print("{names.size.with_commas()} keys, {kind}: {stalled} of {seeds.size} seeds stalled")
  if stalled * 10 >= seeds.size { panic("too many seeds stall") }
}

fn main() {
  for (key_count, seed_count) in [(50_000, 100), (200_000, 50), (1_000_000, 30)] {
    count_stalls([key_count], :plain, List.filled_by(seed_count, i => u64(i)))
  }

  // These have many values, many filters and many digits.
  seeds = List.filled_by(400, i => u64(i + 1))
  count_stalls(List.filled_by(200, i => 2000 / (i + 1)), :weighted, seeds)
  count_stalls(List.filled_by(7, i => Int(6).pow(i)), :weighted, seeds[..100])
  count_stalls(List.filled_by(17, i => 1 << i), :weighted, seeds[..100])

  // These sift out a default, in room that's fixed before it's known how many keys get through.
  for kind in Kind.all {
    count_stalls([90_000, 6000, 2000, 1000, 1000], kind, seeds[..100], default: 0)
    count_stalls([10_000, 1], kind, seeds, default: 0)
  }
}
