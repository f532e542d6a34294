// Laws about the package's calls. This file is only here for its proofs.

import ./keyless { Entry, FingerprintBits }

// No table is ever built from entries that give one key two values.
pub fn is_built(entries: [Entry], seeds: [u64], bits: FingerprintBits, i: Size, j: Size) -> Bool {
  require i < entries.size, j < entries.size
  claim if entries[i].key == entries[j].key and entries[i].value != entries[j].value { not result }

  _ = keyless.build(entries, seeds, bits) catch _ { return false }
  true
}
