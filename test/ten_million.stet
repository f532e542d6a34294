// Checks a plain table of the size that the spec speaks of: ten million keys in 16 categories.

import ./support/trial { Trial }

const key_count = 10_000_000
const categories = 16

fn main() {
  counts = List.filled(categories, key_count / categories)
  for (fingerprint_bits, max_bits_per_key) in [(0, 4.5), (8, 13.5)] {
    plain = Trial.run(counts, fingerprint_bits, :plain)
    if plain.loaded.bits_per_key() > max_bits_per_key { panic("the table is too large") }
    plain.check_strangers(10_000_000)
  }
}
