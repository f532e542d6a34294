// Laws about the package's calls. This file is only here for its proofs.

import crc
import ./keyless { Entry, FingerprintBits, Table }

// No table is ever built from entries that give one key two values.
pub fn is_built(entries: [Entry], seeds: [u64], bits: FingerprintBits, i: Size, j: Size) -> Bool {
  require i < entries.size, j < entries.size
  claim if entries[i].key == entries[j].key and entries[i].value != entries[j].value { not result }

  _ = keyless.build(entries, seeds, bits) catch _ { return false }
  true
}

// A table that's saved and loaded is the same table, so it gives the same answer for any key.
pub fn survives_saving(original: Table, key: [u8]) -> Bool {
  claim succeeds and result

  loaded = Table.from_bytes(original.to_bytes())
  loaded == original and loaded.get(key) == original.get(key)
}

// A saved table that has lost its end, or has anything after it, is refused.
pub fn load_resized(original: Table, bytes: [u8]) -> Table {
  spec saved = original.to_bytes()
  claim if bytes.size != saved.size and (bytes.is_prefix_of(saved) or saved.is_prefix_of(bytes)) {
    fails
  }

  Table.from_bytes(copy bytes)
}

// A saved table in which any one byte has changed is refused.
pub fn load_changed(original: Table, at: Size, byte: u8) -> Table {
  require at < original.byte_size()
  claim fails == (byte != original.to_bytes()[at])

  var bytes = original.to_bytes()
  spec saved = bytes
  spec end = saved.size - 4
  bytes[at] = byte
  proof if at < end { crc.crc32_shows_change(0, saved[..end], at, byte) }

  Table.from_bytes(bytes)
}

// A device that has only the saved bytes gets each key's own value.
pub fn on_device(entries: [Entry], seeds: [u64], bits: FingerprintBits, at: Size) -> Int? {
  require at < entries.size
  claim if succeeds { result == entries[at].value }

  saved = keyless.build(entries, seeds, bits).to_bytes()
  loaded = Table.from_bytes(saved) catch _ { return none }
  loaded.get(entries[at].key)
}
