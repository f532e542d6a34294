// Counts the seeds that stall in tables that are too large for peeling.tests. The claims would
// still hold if a change to the layout's curves made most of them stall.

import keyless { Entry }

fn stalls(entries: [Entry], seed: u64) -> Bool {
  _ = keyless.build(entries, [seed]) catch :every_seed_stalled { return true }
  false
}

fn main() {
  for (key_count, seed_count) in [(50_000, 100), (200_000, 50), (1_000_000, 30)] {
    names = List.filled_by(key_count, i => "name {i}")
    entries = names.map(name => Entry { key: name, value: 0 })
    var stalled = 0
    for seed in 0..seed_count { stalled += Int(stalls(entries, u64(seed))) }

    Console.print("{key_count.with_commas()} keys: {stalled} of {seed_count} seeds stalled")
    if stalled * 10 >= seed_count { panic("too many seeds stall") }
  }
}
