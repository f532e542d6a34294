// Laws about the package's calls. This file is only here for its proofs.

import ./keyless { Entry, FingerprintBits, Table }

// No table is ever built from entries that give one key two values.
pub fn is_built(entries: [Entry], seeds: [u64], bits: FingerprintBits, i: Size, j: Size) -> Bool {
  require i < entries.size, j < entries.size
  claim if entries[i].key == entries[j].key and entries[i].value != entries[j].value { not result }

  _ = keyless.build(entries, seeds, bits) catch _ { return false }
  true
}

// A table that's saved and loaded is the same table, so it gives the same answer for any key.
pub fn survives_saving(original: Table, key: [u8]) -> Bool {
  claim succeeds and result

  loaded = Table.from_bytes(original.to_bytes())
  loaded == original and loaded.get(key) == original.get(key)
}

// A saved table that has lost its end, or has anything after it, is refused.
pub fn load_resized(original: Table, bytes: [u8]) -> Table {
  spec saved = original.to_bytes()
  claim if bytes.size != saved.size and (bytes.is_prefix_of(saved) or saved.is_prefix_of(bytes)) {
    fails
  }

  Table.from_bytes(copy bytes)
}
