// Measures the peak memory that each way of building takes for ten million keys, beyond the
// entries. README.md gives these figures, and users choose their machines by them.

import keyless { Entry, Kind }
import unix

const key_count = 10_000_000
const seeds: List<u64> = [1, 2, 3, 4, 5, 6, 7, 8]

table uneven_value(percentile: Int) -> Int {
  0..=89  => 0
  90..=95 => 1
  96..=97 => 2
  98      => 3
  else    => 4
}

fn split_unevenly(edit entries: [Entry]) {
  for i in 0..entries.size { entries[i].value = uneven_value(i % 100) }
}

fn split_evenly(edit entries: [Entry]) {
  for i in 0..entries.size { entries[i].value = i % 16 }
}

fn peak_bytes() -> Int {
  :ok(_, _, bytes) = Process.resource_usage() else panic("the peak memory can't be read")
  bytes
}

fn check_peak(title: Str, before: Int, max_per_key: Int) {
  added = peak_bytes() - before
  Console.print("{title}: at most {(F64(added) / F64(key_count)).to_fixed(1)} bytes for each key")
  if added > max_per_key * key_count { panic("building took over {max_per_key} for each key") }
}

fn main() {
  names = List.filled_by(key_count, i => "host{i}.example.com")

  // The builds share one list, since freeing a second would hide some of what later builds take.
  var entries = names.map(name => Entry { key: name, value: 0 })
  before = peak_bytes()

  // A process's peak never goes down, so the builds with the lowest limits come first.
  split_unevenly(edit entries)
  for kind in Kind.all {
    _ = keyless.build(entries, seeds, 8, kind, default: 0)
    check_peak("{kind}, with a common default", before, max_per_key: 30)
  }

  split_evenly(edit entries)
  for (bits, size) in [(0, 5_585_121), (8, 16_755_039)] {
    if keyless.build(entries, seeds, bits).byte_size() != size { panic("the size has changed") }
    check_peak("plain, with {bits} bits", before, max_per_key: 54)
  }

  _ = keyless.build(entries, seeds, 8, :weighted, default: 16)
  check_peak("plain, as weighting and a default save nothing", before, max_per_key: 54)

  split_unevenly(edit entries)
  for kind in Kind.all {
    _ = keyless.build(entries, seeds, 8, kind, default: 4)
    check_peak("{kind}, with a rare default", before, max_per_key: 66)
  }

  _ = keyless.build(entries, seeds, 8, :weighted)
  check_peak("weighted", before, max_per_key: 66)
}
