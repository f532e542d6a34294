// Hashes the builder's keys, and finds the ones that were given more than once.

import siphash
import ./layout { max_keys }

pub data Entry { key: [u8], value: Int }

// The positions of two entries that have the same key and different values.
pub data Conflict { first: Size, second: Size }

// A key's hash, and the position of its entry.
pub data Hashed { hash: u64, position: u32 }

// Faster hashes have keys that collide whatever the seed is, and two of those in a list of names
// would make every seed stall.
pub fn hash(key: [u8], seed: u64) -> u64 {
  var sip_key = [u8(0); 16]
  sip_key.store_le64(0, seed)
  siphash.siphash13(sip_key, 0, key)
}

// Returns each key once, in order of their hashes. If there are several conflicts, it reports the
// earliest entry that contradicts another, so that the report doesn't depend on the hash.
pub fn without_repeats(entries: [Entry], hash_of: fn([u8]) -> u64) -> List<Hashed> fails Conflict {
  require entries.size <= max_keys
  claim if fails Conflict { first, second } { is_conflict(entries, first, second) }

  var hashed =
    List.filled_by(entries.size, i => Hashed { hash: hash_of(entries[i].key), position: u32(i) })

  // The sort is stable, so a key's first entry comes before its repeats. Flipping the top bit puts
  // signed numbers in the order of the unsigned ones.
  hashed.sort_by_int(item => Int.wrap(item.hash ^ (1 << 63)))

  var kept = 0, earliest: Conflict? = none
  for i in 0..hashed.size {
    item = hashed[i]
    first = find_key(hashed[..kept], item, entries) else {
      hashed[kept] = item
      kept += 1
      continue
    }

    is_earliest = earliest is not some(other) or item.position < other.second
    if entries[first].value != entries[item.position].value and is_earliest {
      earliest = Conflict { first, second: item.position }
    }
  }

  if earliest is some(conflict) { fail conflict }
  hashed.truncate(kept)
  hashed
}

// Returns the position of the entry that has the same key as `item`. Only the last of `kept` can
// have its hash. Different keys can share a hash too, so the keys themselves are compared.
fn find_key(kept: [Hashed], item: Hashed, entries: [Entry]) -> u32? {
  for other in reverse kept {
    if other.hash != item.hash { break }
    if entries[other.position].key == entries[item.position].key { return other.position }
  }

  none
}

pub spec fn is_conflict(entries: [Entry], first: Int, second: Int) -> Bool {
  0 <= first < entries.size
    and 0 <= second < entries.size
    and entries[first].key == entries[second].key
    and entries[first].value != entries[second].value
}
