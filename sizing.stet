// Works out a table's saved size without building it.

part of keyless

pub type SizeError = negative_count | too_many_keys

SizeError is Shown {
  fn text(self) -> Text {
    match self {
      :negative_count => "a value can't have a negative number of keys"
      :too_many_keys => "a table can't have more than {max_keys.with_commas()} keys"
    }
  }
}

// Returns the `byte_size` of the table that `build` would give. `counts` has the number of distinct
// keys for each value, in any order, and zeros are ignored.
pub fn saved_size(counts: [Int], fingerprint_bits: FingerprintBits = 0) -> Int fails SizeError {
  if counts.any(count => count < 0) { fail :negative_count }

  var key_count = 0
  for count in counts {
    if count > max_keys - key_count { fail :too_many_keys }
    key_count += count
  }

  value_count = counts.count(count => count > 0)
  width = code_width(value_count) + fingerprint_bits
  size_with(value_count, packed_size(Layout.for_keys(key_count).cell_count(), width))
}
