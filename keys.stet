// Hashes the builder's keys, and finds the ones that were given more than once.

part proofs/keys

import siphash
import splitmix
import ./layout { max_keys }

pub data Entry { key: [u8], value: Int }

// The positions of two entries that have the same key and different values.
pub data Conflict { first: Size, second: Size }

// A key's hash, and the position of its entry.
pub data Hashed { hash: u64, position: u32 }

// Faster hashes have keys that collide whatever the seed is, and two of those in a list of names
// would make every seed stall.
pub fn hash(key: [u8], seed: u64) -> u64 {
  var sip_key = [u8(0); 16]
  sip_key.store_le64(0, seed)
  siphash.siphash13(sip_key, 0, key)
}

// The layout mixes the hash too. The offset keeps a fingerprint independent of its key's cells.
pub fn fingerprint(hash: u64) -> u64 { splitmix.mix(hash +% splitmix.increment) }

// Returns each key once, in order of their hashes. If there are several conflicts, it reports the
// earliest entry that contradicts another, so that the report doesn't depend on the hash.
pub fn without_repeats(entries: [Entry], hash_of: fn([u8]) -> u64) -> List<Hashed> fails Conflict {
  require entries.size <= max_keys
  claim never panics
  claim terminates
  claim fails == has_conflict(entries)
  claim if fails Conflict { first, second } { is_earliest_conflict(entries, first, second) }
  claim if succeeds {
    has_each_key_once(result, entries) and result.size == count_keys(entries)
  }

  claim if succeeds {
    every item in result { item.hash == hash_of(entries[item.position].key) }
  }

  var hashed = sorted_by_hash(entries, hash_of)
  spec sorted = hashed
  var kept = 0, earliest: Conflict? = none
  for i in 0..hashed.size {
    invariant every ahead in i..sorted.size { hashed[ahead] == sorted[ahead] }

    // Of the items so far, it has kept each key's first.
    invariant is_kept(hashed[..kept], sorted, i, entries)

    // It has also noted the earliest conflict among them.
    invariant is_earliest_so_far(earliest, sorted, i, entries)

    item = hashed[i]
    proof looks_up_next(hashed[..kept], sorted, i, entries)
    first = find_key(hashed[..kept], item, entries) else {
      hashed[kept] = item
      kept += 1
      continue
    }

    is_earliest = earliest is not some(other) or item.position < other.second
    if entries[first].value != entries[item.position].value and is_earliest {
      earliest = Conflict { first, second: item.position }
    }
  }

  proof {
    noted_all(earliest, sorted, entries)
    kept_all(hashed[..kept], sorted, entries)
  }

  if earliest is some(conflict) { fail conflict }
  hashed.truncate(kept)
  hashed
}

fn sorted_by_hash(entries: [Entry], hash_of: fn([u8]) -> u64) -> List<Hashed> {
  proved require entries.size <= max_keys
  claim is_in_order(result, entries)
  claim every item in result {
    item.position < entries.size and item.hash == hash_of(entries[item.position].key)
  }

  var hashed =
    List.filled_by(entries.size, i => Hashed { hash: hash_of(entries[i].key), position: u32(i) })

  // The sort is stable, so a key's first entry comes before its repeats.
  hashed.sort_by_int(item => signed(item.hash))
  prove every later in 0..hashed.size {
    every i in 0..later {
      hashed[i].hash < hashed[later].hash
        or (hashed[i].hash == hashed[later].hash and hashed[i].position < hashed[later].position)
    }
  }

  hashed
}

// Flipping the top bit puts signed numbers in the order of the unsigned ones.
fn signed(hash: u64) -> Int {
  claim result == Int(hash) - (1 << 63)

  Int.wrap(hash ^ (1 << 63))
}

// Returns the position of the entry that has the same key as `item`. Only the last of `kept` can
// have its hash. Different keys can share a hash too, so the keys themselves are compared.
fn find_key(kept: [Hashed], item: Hashed, entries: [Entry]) -> u32? {
  proved require can_precede(kept, item, entries)
  claim match result {
    some(found) => any other in kept {
      other.position == found and have_same_key(entries, found, item.position)
    }
    none => every other in kept { not have_same_key(entries, other.position, item.position) }
  }

  for other in reverse kept {
    if other.hash != item.hash { break }
    if entries[other.position].key == entries[item.position].key { return other.position }
  }

  none
}

pub spec fn have_same_key(entries: [Entry], a: Int, b: Int) -> Bool {
  0 <= a < entries.size and 0 <= b < entries.size and entries[a].key == entries[b].key
}

pub spec fn is_conflict(entries: [Entry], first: Int, second: Int) -> Bool {
  have_same_key(entries, first, second) and entries[first].value != entries[second].value
}

pub spec fn has_conflict(entries: [Entry]) -> Bool {
  any second in 0..entries.size {
    any first in 0..entries.size { is_conflict(entries, first, second) }
  }
}

// No entry before `second` contradicts an earlier one, and `first` is its key's first entry.
pub spec fn is_earliest_conflict(entries: [Entry], first: Int, second: Int) -> Bool {
  is_conflict(entries, first, second) and is_first(entries, first) and every b in 0..second {
    every a in 0..b { not is_conflict(entries, a, b) }
  }
}

// No earlier entry has this one's key.
pub spec fn is_first(entries: [Entry], at: Int) -> Bool {
  opaque
  every earlier in 0..at { not have_same_key(entries, earlier, at) }
}

// The number of distinct keys.
pub spec fn count_keys(entries: [Entry]) -> Int {
  range_list(0, entries.size).count(at => is_first(entries, at))
}

// The number of distinct keys that have a value.
pub spec fn count_keys_with(entries: [Entry], value: Int) -> Int {
  range_list(0, entries.size).count(at => is_first_with(entries, at, value))
}

spec fn is_first_with(entries: [Entry], at: Int, value: Int) -> Bool {
  0 <= at < entries.size and is_first(entries, at) and entries[at].value == value
}

pub spec fn distinct_values(entries: [Entry]) -> [Int] {
  claim result.size <= entries.size and result.all_distinct(value => value)
  claim every entry in entries { result.has(entry.value) }
  claim every value in result {
    any entry in entries { entry.value == value }
  }

  last = entries.last() else return []
  earlier = distinct_values(entries[..entries.size - 1])
  if earlier.has(last.value) { earlier } else { earlier + [last.value] }
}

pub spec fn counts_by_value(entries: [Entry]) -> [Int] {
  claim result.size <= entries.size and every count in result { 0 <= count <= entries.size }

  distinct_values(entries).map(value => count_keys_with(entries, value))
}

pub spec fn counts_by_rank(entries: [Entry]) -> [Int] {
  opaque

  claim result.size <= max_keys
  claim every count in result { 0 <= count <= max_keys }

  if entries.size > max_keys { return [] }
  counts_by_value(entries).sorted().reversed()
}

// `counts` has the number of distinct keys for each value, in any order, and any number of zeros.
pub spec fn are_counts_of(counts: [Int], entries: [Entry]) -> Bool {
  is_permutation(counts.filter(count => count != 0), counts_by_value(entries))
}

// `count` is the number of distinct keys that have a default, or none if there's no default.
pub spec fn is_count_of(count: Int?, default: Int?, entries: [Entry]) -> Bool {
  if default is some(value) { count == count_keys_with(entries, value) } else { count is none }
}

pub spec fn has_each_key_once(hashed: [Hashed], entries: [Entry]) -> Bool {
  (every item in hashed { item.position < entries.size })
    and (every at in 0..entries.size {
      any item in hashed { have_same_key(entries, item.position, at) }
    })
    and every later in 0..hashed.size {
      every k in 0..later {
        not have_same_key(entries, hashed[k].position, hashed[later].position)
      }
    }
}
