// Checks weighted tables against the sizes and times that NOTES.md sets limits for.

import keyless { FingerprintBits, Kind }
import ./support/trial { Trial }

const five_categories: List<Int> = [9_000_000, 600_000, 200_000, 100_000, 100_000]

fn run_within(counts: [Int], bits: FingerprintBits, kind: Kind, max_size: Int) -> Trial {
  done = Trial.run(counts, bits, kind)
  if done.saved_size > max_size { panic("the table is too large") }
  if done.saved_size != keyless.saved_size(counts, bits, kind) { panic("another size was told") }
  done
}

fn is_fast_enough() -> Bool {
  plain = run_within(five_categories, 0, :plain, 4_188_794)
  weighted = run_within(five_categories, 0, :weighted, 1_100_000)
  if weighted.loaded.kind() != :weighted { panic("the table doesn't say that it's weighted") }
  weighted.build_time <= plain.build_time * 3 and weighted.lookup_time <= plain.lookup_time * 3
}

fn main() {
  // A busy machine can slow either kind, so the comparison gets three tries.
  if not (is_fast_enough() or is_fast_enough() or is_fast_enough()) {
    panic("the weighted table takes over three times as long as the plain one")
  }

  fingerprinted = run_within(five_categories, 8, :weighted, 12_400_000)
  if fingerprinted.loaded.false_accept_chance() > 0.004 {
    panic("the fingerprints let in too many")
  }

  fingerprinted.check_strangers(2_000_000)

  _ = run_within([9_900_000, 100_000], 0, :weighted, 160_000)
  _ = run_within(List.filled_by(200, i => 200_000 / (i + 1)), 0, :weighted, 1_100_000)
  _ = run_within([999_999, 1], 0, :weighted, 1000)
  _ = run_within(List.filled(16, 62_500), 0, :weighted, 568_139)

  // Millions of values take 8 bytes each, in either kind of table.
  many = [2_000_000] + List.filled(2_000_000, 1)
  _ = run_within(many, 0, :weighted, keyless.saved_size(many) - 1)
}
