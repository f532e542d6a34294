// Works out a table's saved size without building it.

part of keyless

pub type SizeError = negative_count | too_many_keys

SizeError is Shown {
  fn text(self) -> Text {
    match self {
      :negative_count => "a value can't have a negative number of keys"
      :too_many_keys => "a table can't have more than {max_keys.with_commas()} keys"
    }
  }
}

// Returns the `byte_size` of the table that `build` would give. `counts` has the number of distinct
// keys for each value, in any order, and zeros are ignored.
//
// For a table with a default, give the number of keys that have it as `default_count`, even if
// that's 0, and leave them out of `counts`.
pub fn saved_size(
  counts: [Int],
  fingerprint_bits: FingerprintBits = 0,
  kind: Kind = :plain,
  default_count: Int? = none,
) -> Int fails SizeError {
  claim never panics
  claim terminates

  spec given = counts + [default_count else 0]
  spec has_negative = any count in given { count < 0 }
  claim (fails :negative_count) == has_negative
  claim (fails :too_many_keys) == (not has_negative and given.sum() > 1 << 31)
  claim if succeeds {
    result == size_for(rank_counts(given), fingerprint_bits, kind)
  }

  all_counts = counts + [default_count else 0]
  if all_counts.any(count => count < 0) { fail :negative_count }

  var key_count = 0
  for at, count in all_counts {
    invariant key_count == all_counts[..at].sum() and 0 <= key_count <= max_keys

    if count > max_keys - key_count { fail :too_many_keys }
    key_count += count
  }

  by_rank = rank_counts(all_counts)
  has_default = default_count is not none
  if kind == :weighted and weighted_plan(by_rank, fingerprint_bits) is some(planned) {
    return size_with(by_rank.size, Int(plan.byte_size(planned.stages)), has_default)
  }

  size_with(by_rank.size, plain_cells_size(key_count, by_rank.size, fingerprint_bits), has_default)
}

// Leaves out the zeros, and puts the largest first.
fn rank_counts(counts: [Int]) -> List<Int> {
  proved require every count in counts { count >= 0 }
  claim never panics
  claim result.sum() == counts.sum()
    and result.size <= counts.sum()
    and every count in result { count > 0 }
  claim result.size == counts.count(count => count > 0)

  counts.filter(count => count > 0).sorted().reversed()
}

// Returns none if weighting would save nothing.
fn weighted_plan(by_rank: [Int], fingerprint_bits: FingerprintBits) -> Plan? {
  proved require are_possible(by_rank)
  claim never panics
  claim terminates
  claim if result is some(planned) {
    planned.value_count == by_rank.size
      and planned.fingerprint_bits() == fingerprint_bits
      and plan.byte_size(planned.stages)
        < plain_cells_size(by_rank.sum(), by_rank.size, fingerprint_bits)
  }

  if by_rank.is_empty() { return none }
  planned = Plan.for_counts(by_rank, fingerprint_bits)
  plain_size = plain_cells_size(by_rank.sum(), by_rank.size, fingerprint_bits)
  if plan.byte_size(planned.stages) < plain_size { planned } else { none }
}

fn plain_cells_size(
  key_count: KeyCount,
  value_count: KeyCount,
  fingerprint_bits: FingerprintBits,
) -> Size {
  packed_size(Layout.for_keys(key_count).cell_count(), code_width(value_count) + fingerprint_bits)
}
