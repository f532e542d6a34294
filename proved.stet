// Laws about the package's calls. This file is only here for its proofs.

import crc
import ./keys
import ./keyless { Entry, FingerprintBits, Kind, Table }

// No table is ever built from entries that give one key two values.
pub fn is_built(
  entries: [Entry],
  seeds: [u64],
  bits: FingerprintBits?,
  kind: Kind,
  default: Int?,
  i: Size,
  j: Size,
) -> Bool {
  require i < entries.size, j < entries.size
  claim if entries[i].key == entries[j].key and entries[i].value != entries[j].value { not result }

  _ = keyless.build(entries, seeds, bits, kind, default) catch _ { return false }
  true
}

// A table that's saved and loaded is the same table, so it gives the same answer for any key.
pub fn survives_saving(original: Table, key: [u8]) -> Bool {
  claim succeeds and result

  loaded = Table.from_bytes(original.to_bytes())
  loaded == original and loaded.get(key) == original.get(key)
}

// A saved table that has lost its end, or has anything after it, is refused.
pub fn load_resized(original: Table, bytes: [u8]) -> Table {
  spec saved = original.to_bytes()
  claim if bytes.size != saved.size and (bytes.is_prefix_of(saved) or saved.is_prefix_of(bytes)) {
    fails
  }

  loaded = Table.from_bytes(copy bytes)
  proof {
    keyless.start_gives_size(loaded, bytes, original, saved)
    keyless.start_gives_size(original, saved, loaded, bytes)
  }

  loaded
}

// A saved table in which any one byte has changed is refused.
pub fn load_changed(original: Table, at: Size, byte: u8) -> Table {
  require at < original.byte_size()
  claim fails == (byte != original.to_bytes()[at])

  var bytes = original.to_bytes()
  spec saved = bytes
  spec end = saved.size - 4
  bytes[at] = byte
  proof if at < end { crc.crc32_shows_change(0, saved[..end], at, byte) }

  Table.from_bytes(bytes)
}

// A device that has only the saved bytes gets each key's own value.
pub fn on_device(
  entries: [Entry],
  seeds: [u64],
  bits: FingerprintBits?,
  kind: Kind,
  default: Int?,
  at: Size,
) -> Int? {
  require at < entries.size
  claim if succeeds { result == entries[at].value }

  saved = keyless.build(entries, seeds, bits, kind, default).to_bytes()
  loaded = Table.from_bytes(saved) catch _ { return none }
  loaded.get(entries[at].key)
}

// With a default, a device gets an answer for any key, which is the default or some entry's value.
pub fn on_device_with_default(
  entries: [Entry],
  seeds: [u64],
  bits: FingerprintBits?,
  kind: Kind,
  default: Int,
  key: [u8],
) -> Int? {
  claim if succeeds {
    result is some(value) and (value == default or any entry in entries { entry.value == value })
  }

  saved = keyless.build(entries, seeds, bits, kind, default).to_bytes()
  loaded = Table.from_bytes(saved) catch _ { return none }
  loaded.get(key)
}

// The size that's told for the entries' counts is the size that's saved, also if both calls leave
// out the bits.
pub fn has_told_size(
  entries: [Entry],
  seeds: [u64],
  bits: FingerprintBits?,
  kind: Kind,
  default: Int?,
  counts: [Int],
  default_count: Int?,
) -> Bool {
  spec are_right = keys.are_counts_of(counts + [default_count else 0], entries)
    and keys.is_count_of(default_count, default, entries)
  claim if succeeds and are_right { result }

  built = keyless.build(entries, seeds, bits, kind, default)
  all_counts = counts + [default_count else 0]
  spec chosen_bits = keyless.bits_for(bits, has_default: default is not none)
  proof if are_right {
    keyless.size_is_told(built, entries, all_counts, chosen_bits, kind, default_count)
  }

  told = keyless.saved_size(counts, bits, kind, default_count) catch _ { return false }
  built.to_bytes().size == told
}

// With no number of bits, the size that's told is for 8 if there's a default, and for 0 if not.
pub fn is_told_for_usual_bits(counts: [Int], kind: Kind, default_count: Int?) -> Bool {
  claim if succeeds { result }

  keyless.saved_size(counts, kind: kind, default_count: default_count)
    == keyless.saved_size(counts, if default_count is none { 0 } else { 8 }, kind, default_count)
}

// No weighted table is told to be larger than the plain one.
pub fn weighting_adds_nothing(counts: [Int], bits: FingerprintBits?, default_count: Int?) -> Bool {
  claim if succeeds { result }

  keyless.saved_size(counts, bits, :weighted, default_count)
    <= keyless.saved_size(counts, bits, :plain, default_count)
}

// For the same number of bits, naming a default adds at most 12 bytes to the size that's told.
pub fn default_adds_little(
  counts: [Int],
  bits: FingerprintBits,
  kind: Kind,
  default_count: Int,
) -> Bool {
  claim if succeeds { result }

  all_counts = counts + [default_count]
  prove (all_counts + [0]).filter(count => count > 0) == all_counts.filter(count => count > 0)
  keyless.saved_size(counts, bits, kind, default_count)
    <= keyless.saved_size(all_counts, bits, kind) + 12
}

// The counts' order makes no difference to the size that's told, and nor do zeros.
pub fn is_told_alike(
  a: [Int],
  b: [Int],
  bits: FingerprintBits?,
  kind: Kind,
  default_count: Int?,
) -> Bool {
  claim if succeeds and is_permutation(a.filter(count => count > 0), b.filter(count => count > 0)) {
    result
  }

  (all_a, all_b) = (a + [default_count else 0], b + [default_count else 0])
  prove if is_permutation(a.filter(count => count > 0), b.filter(count => count > 0)) {
    all_a.filter(count => count > 0).sorted() == all_b.filter(count => count > 0).sorted()
  }

  keyless.saved_size(a, bits, kind, default_count)
    == keyless.saved_size(b, bits, kind, default_count)
}

// What's saved of a weighted table is never more than of the plain one, whichever seeds they have.
pub fn weighted_is_no_larger(
  entries: [Entry],
  seeds: [u64],
  other_seeds: [u64],
  bits: FingerprintBits?,
  default: Int?,
) -> Bool {
  claim if succeeds { result }

  weighted = keyless.build(entries, seeds, bits, :weighted, default)
  plain = keyless.build(entries, other_seeds, bits, :plain, default)
  spec chosen_bits = keyless.bits_for(bits, has_default: default is not none)
  proof keyless.no_larger(weighted, plain, entries, chosen_bits)
  weighted.to_bytes().size <= plain.to_bytes().size
}
