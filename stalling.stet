// What it means for a seed to stall, in the claims on `build`.

part of keyless

// For a weighted table or one with a default, this only says that whether a seed stalls doesn't
// depend on the other seeds.
spec fn stalls(
  entries: [Entry],
  seed: u64,
  fingerprint_bits: FingerprintBits,
  kind: Kind,
  default: Int?,
) -> Bool {
  if kind == :plain and default is none { return has_knot(entries, seed) }
  if entries.size > max_keys { return false }
  (values, codes) = assign_codes(entries)
  table_for(entries, values, codes, seed, fingerprint_bits, kind, default) returns none
}

// Peeling stalls if there's a knot: some keys, of which none has a cell that the others don't use.
spec fn has_knot(entries: [Entry], seed: u64) -> Bool {
  opaque
  key_count = keys.count_keys(entries)
  0 <= key_count <= max_keys
    and any knot: List<Int> { is_knot(knot, entries, seed, Layout.for_keys(key_count)) }
}

// The knot is given by the positions of its keys' entries.
spec fn is_knot(knot: [Int], entries: [Entry], seed: u64, layout: Layout) -> Bool {
  knot.size > 0 and (every at in knot { 0 <= at < entries.size }) and every at in knot {
    every cell: Int {
      if layout.points_to(keys.hash(entries[at].key, seed), cell) {
        any other in knot {
          entries[other].key != entries[at].key
            and layout.points_to(keys.hash(entries[other].key, seed), cell)
        }
      }
    }
  }
}
