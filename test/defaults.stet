// Checks tables of ten million keys, of which nine million have the default.

import keyless { Kind }
import ./support/trial { Trial, first_value }

const default_count = 9_000_000
const other_counts: List<Int> = [600_000, 200_000, 100_000, 100_000]

fn main() {
  counts = [default_count] + other_counts
  for kind in Kind.all {
    sifted = Trial.run(counts, 8, kind, default: first_value)
    if sifted.saved_size != keyless.saved_size(other_counts, 8, kind, default_count) {
      panic("another size was told")
    }

    if sifted.saved_size > keyless.saved_size(other_counts, 8, kind) * 101 / 100 {
      panic("the table is too large")
    }

    if sifted.loaded.default_value() != first_value { panic("the table has another default") }
    if sifted.loaded.false_accept_chance() > 0.004 { panic("the fingerprints let in too many") }
    sifted.check_strangers(2_000_000)
  }
}
