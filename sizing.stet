// Works out a table's saved size without building it.

part of keyless

pub type SizeError = negative_count | too_many_keys

SizeError is Shown {
  fn text(self) -> Text {
    match self {
      :negative_count => "a value can't have a negative number of keys"
      :too_many_keys => "a table can't have more than {max_keys.with_commas()} keys"
    }
  }
}

// Returns the `byte_size` of the table that `build` would give. `counts` has the number of distinct
// keys for each value, in any order, and zeros are ignored.
//
// For a table with a default, give the number of keys that have it as `default_count`, even if
// that's 0, and leave them out of `counts`. As in `build`, `fingerprint_bits` is then 8 if it's
// left out, and otherwise 0.
pub fn saved_size(
  counts: [Int],
  fingerprint_bits: FingerprintBits? = none,
  kind: Kind = :plain,
  default_count: Int? = none,
) -> Int fails SizeError {
  claim never panics
  claim terminates

  spec bits = bits_for(fingerprint_bits, has_default: default_count is not none)
  spec given = counts + [default_count else 0]
  spec has_negative = any count in given { count < 0 }
  claim (fails :negative_count) == has_negative
  claim (fails :too_many_keys) == (not has_negative and given.sum() > 1 << 31)
  claim if succeeds {
    result == size_for(ranked_counts(given), bits, kind, default_count)
  }

  // Weighting adds nothing, and for the same bits a default adds at most 12 bytes.
  claim if succeeds {
    result <= size_for(ranked_counts(given), bits, :plain, default_count)
      and result <= size_for(ranked_counts(given), bits, kind, none) + 12
  }

  all_counts = counts + [default_count else 0]
  if all_counts.any(count => count < 0) { fail :negative_count }

  var key_count = 0
  for at, count in all_counts {
    invariant key_count == all_counts[..at].sum() and 0 <= key_count <= max_keys

    if count > max_keys - key_count { fail :too_many_keys }
    key_count += count
  }

  chosen_bits = bits_for(fingerprint_bits, has_default: default_count is not none)
  by_rank = ranked_counts(all_counts)
  staging = staging_for(by_rank, chosen_bits, kind, default_count)
  row_size = single_row_size(key_count, by_rank.size, chosen_bits)
  size_with(by_rank.size, Int(body_size_for(staging, row_size)), default_count is not none)
}

// Leaves out the zeros, and puts the largest first.
fn ranked_counts(counts: [Int]) -> List<Int> {
  proved require every count in counts { count >= 0 }
  claim never panics
  claim result.sum() == counts.sum()
    and result.size <= counts.sum()
    and every count in result { count > 0 }
  claim result.size == counts.count(count => count > 0)

  counts.filter(count => count > 0).sorted().reversed()
}

// A way to build a table in stages. If it's sifted, the default has rank 0, whatever its count.
data Staging { kind: Kind, is_sifted: Bool, plan: Plan }

// Returns the smallest of the ways that a kind allows, or none if that's a single row of cells.
// `by_rank` has every value's count, including the default's if any key has it.
fn staging_for(
  by_rank: [Int],
  fingerprint_bits: FingerprintBits,
  kind: Kind,
  default_count: Int?,
) -> Staging? {
  proved require are_possible(by_rank)
  claim never panics
  claim terminates

  spec has_default_keys = default_count is some(count) and count > 0
  claim if result is some(staging) {
    staging.plan.rank_count == rank_count_for(staging.kind, by_rank.size)
      and (staging.kind == :weighted or has_default_keys)
      and plan.byte_size(staging.plan.stages)
        < single_row_size(by_rank.sum(), by_rank.size, fingerprint_bits)
  }

  claim if result is some(staging) {
    if staging.is_sifted {
      has_default_keys
    } else {
      plan.fingerprint_stage_width(staging.plan.stages) == fingerprint_bits
    }
  }

  row_size = single_row_size(by_rank.sum(), by_rank.size, fingerprint_bits)
  plain = smaller(none, sifted_staging(by_rank, fingerprint_bits, :plain, default_count), row_size)
  if kind == :plain or by_rank.is_empty() { return plain }

  unsifted = Staging { kind, is_sifted: false, plan: Plan.for_counts(by_rank, fingerprint_bits) }
  best = smaller(plain, unsifted, row_size)
  smaller(best, sifted_staging(by_rank, fingerprint_bits, kind, default_count), row_size)
}

// Returns none if there's no default, or no key has it.
fn sifted_staging(
  by_rank: [Int],
  fingerprint_bits: FingerprintBits,
  kind: Kind,
  default_count: Int?,
) -> Staging? {
  proved require are_possible(by_rank)
  claim never panics
  claim terminates
  claim if result is some(staging) {
    staging.plan.rank_count == rank_count_for(staging.kind, by_rank.size)
      and default_count is some(count)
      and count > 0
  }

  sifted_count = try default_count
  others = try without_count(by_rank, sifted_count)

  // If every key has the default, there's nothing to tell apart.
  if others.is_empty() {
    return Staging { kind, is_sifted: true, plan: Plan.for_codes(0, 0) }
  }

  alone = match kind {
    :plain => Plan.for_codes(others.sum(), code_width(others.size))
    :weighted => Plan.for_counts(others, 0)
  }

  Staging {
    kind,
    is_sifted: true,
    plan: alone.sifted(sifted_count, others.sum(), fingerprint_bits),
  }
}

// Leaves one value's count out of the ranked counts, and returns none if that value has no keys.
//
// A plan depends only on the counts, and not on whose they are. Equal counts are next to each
// other, so in a tie, leaving out any of them gives the same list. A count of 0 can't match another
// value's, since ranking drops the zeros.
fn without_count(by_rank: [Int], count: Int) -> List<Int>? {
  proved require are_possible(by_rank)
  claim (result is not none) == by_rank.has(count)
  claim if result is some(others) { count > 0 and is_permutation(others + [count], by_rank) }

  at = try by_rank.find(count)
  by_rank[..at] + by_rank[at + 1..]
}

// A tie goes to `best`, which is the simpler of the two.
fn smaller(take best: Staging?, take other: Staging?, row_size: Size) -> Staging? {
  if body_size_for(other, row_size) < body_size_for(best, row_size) { other } else { best }
}

fn body_size_for(staging: Staging?, row_size: Size) -> i128 {
  if staging is some(chosen) { plan.byte_size(chosen.plan.stages) } else { row_size }
}

fn single_row_size(
  key_count: KeyCount,
  value_count: KeyCount,
  fingerprint_bits: FingerprintBits,
) -> Size {
  packed_size(Layout.for_keys(key_count).cell_count(), code_width(value_count) + fingerprint_bits)
}
