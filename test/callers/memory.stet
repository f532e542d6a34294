// Measures the peak memory that building takes for ten million keys, beyond the entries.

import keyless { Entry }
import unix

const key_count = 10_000_000
const seeds: List<u64> = [1, 2, 3, 4, 5, 6, 7, 8]

fn peak_bytes() -> Int {
  :ok(_, _, bytes) = Process.resource_usage() else panic("the peak memory can't be read")
  bytes
}

fn check_peak(title: Str, before: Int, max_per_key: Int) {
  added = peak_bytes() - before
  Console.print("{title}: at most {(F64(added) / F64(key_count)).to_fixed(1)} bytes for each key")
  if added > max_per_key * key_count { panic("building took over {max_per_key} for each key") }
}

fn main() {
  names = List.filled_by(key_count, i => "host{i}.example.com")
  even = List.filled_by(key_count, i => Entry { key: names[i], value: i % 16 })
  before = peak_bytes()

  for (bits, size) in [(0, 5_585_121), (8, 16_755_039)] {
    if keyless.build(even, seeds, bits).byte_size() != size { panic("the table has another size") }
    check_peak("plain, with {bits} bits", before, max_per_key: 54)
  }
}
