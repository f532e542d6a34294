// Works out a table's saved size without building it.

part of keyless

pub type SizeError = negative_count | too_many_keys

SizeError is Shown {
  fn text(self) -> Text {
    match self {
      :negative_count => "a value can't have a negative number of keys"
      :too_many_keys => "a table can't have more than {max_keys.with_commas()} keys"
    }
  }
}

// Returns the `byte_size` of the table that `build` would give. `counts` has the number of distinct
// keys for each value, in any order, and zeros are ignored.
pub fn saved_size(counts: [Int], fingerprint_bits: FingerprintBits = 0, kind: Kind = :plain) -> Int
    fails SizeError {
  if counts.any(count => count < 0) { fail :negative_count }

  var key_count = 0
  for count in counts {
    if count > max_keys - key_count { fail :too_many_keys }
    key_count += count
  }

  value_count = counts.count(count => count > 0)
  if kind == :weighted and weighted_plan(counts, fingerprint_bits) is some(planned) {
    return size_with(value_count, Int(plan.byte_size(planned.stages)))
  }

  size_with(value_count, plain_cells_size(key_count, value_count, fingerprint_bits))
}

// Returns none if weighting would save nothing.
fn weighted_plan(counts: [Int], fingerprint_bits: FingerprintBits) -> Plan? {
  var by_rank = counts.filter(count => count > 0)
  if by_rank.is_empty() { return none }
  by_rank.sort_by_int(count => -count)

  planned = Plan.for_counts(by_rank, fingerprint_bits)
  plain_size = plain_cells_size(by_rank.sum(), by_rank.size, fingerprint_bits)
  if plan.byte_size(planned.stages) < plain_size { planned } else { none }
}

fn plain_cells_size(
  key_count: KeyCount,
  value_count: KeyCount,
  fingerprint_bits: FingerprintBits,
) -> Size {
  packed_size(Layout.for_keys(key_count).cell_count(), code_width(value_count) + fingerprint_bits)
}
