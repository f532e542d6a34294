// Why a table has the size that's told: the builder counts the same keys as the caller does, and
// both put the counts in the same order before they plan.

part of keyless

spec fn are_possible(by_rank: [Int]) -> Bool {
  (every count in by_rank { count > 0 }) and by_rank.size <= by_rank.sum() <= max_keys
}

spec fn size_for(
  by_rank: [Int],
  fingerprint_bits: FingerprintBits,
  kind: Kind,
  default_count: Int?,
) -> Int {
  opaque

  if not are_possible(by_rank) { return 0 }
  framing = header_size
    + by_rank.size * value_size
    + default_size(default_count is not none)
    + checksum_size

  // Falling back on the plain staging changes nothing. It spares a proof that the first call
  // returns.
  chosen = staging_for(by_rank, fingerprint_bits, kind, default_count)
    else staging_for(by_rank, fingerprint_bits, :plain, default_count)
  if chosen is some(staging) { return framing + plan.byte_size(staging.plan.stages) }

  width = code_width(by_rank.size) + fingerprint_bits
  framing + (Layout.for_keys(by_rank.sum()).cell_count() * width + 7) / 8
}

spec fn Table.is_sized_for(
  self,
  entries: [Entry],
  fingerprint_bits: FingerprintBits,
  kind: Kind,
) -> Bool {
  any by_rank: List<Int> { @has_size_for(by_rank, entries, fingerprint_bits, kind) }
}

spec fn Table.has_size_for(
  self,
  by_rank: [Int],
  entries: [Entry],
  fingerprint_bits: FingerprintBits,
  kind: Kind,
) -> Bool {
  by_rank == keys.counts_by_rank(entries)
    and are_possible(by_rank)
    and keys.is_count_of(@default?.key_count, @default_value(), entries)
    and @byte_size() == size_for(by_rank, fingerprint_bits, kind, @default?.key_count)
}

proof fn has_single_row_size(built: Table, tallies: [Int], fingerprint_bits: FingerprintBits) {
  require built.is_single_row_with(fingerprint_bits), every tally in tallies { tally > 0 }
  require tallies.size == built.values.size, tallies.sum() == built.key_count
  require Layout.for_keys(built.key_count) returns _
  claim built.byte_size()
    == size_for(ranked_counts(tallies), fingerprint_bits, :plain, none)
      + default_size(built.default is not none)

  by_rank = ranked_counts(tallies)
  prove by_rank.size == built.values.size and by_rank.sum() == built.key_count
  prove built.body.byte_size()
    == single_row_size(built.key_count, built.values.size, fingerprint_bits)
}

proof fn tallies_are_counts(
  tallies: [Int],
  values: [Int],
  entries: [Entry],
  codes: [u32],
  hashed: [Hashed],
) {
  require not keys.has_conflict(entries), keys.has_each_key_once(hashed, entries)
  require are_codes(codes, values, entries), are_values_of(values, entries)
  require tallies.size == values.size, are_counts_by_code(tallies, hashed, codes)
  require entries.size <= max_keys, every tally in tallies { tally > 0 }
  claim ranked_counts(tallies) == keys.counts_by_rank(entries)

  prove tallies.filter(count => count > 0) == tallies
  prove every code in 0..values.size {
    tallies[code] == keys.count_keys_with(entries, values[code])
  } by {
    keys.counts_each_key_once(hashed, entries, values[code], entries.size)
    count_same(
      hashed,
      item => has_code(item, codes, code),
      item => keys.is_counted(item, entries, values[code], entries.size),
    )
  }

  prove tallies == values.map(value => keys.count_keys_with(entries, value))

  same_members(values, keys.distinct_values(entries))
  permutation_map(
    values,
    keys.distinct_values(entries),
    value => keys.count_keys_with(entries, value),
  )
  prove tallies.sorted() == keys.counts_by_value(entries).sorted()
}

proof fn default_is_counted(
  value: Int,
  values: [Int],
  entries: [Entry],
  codes: [u32],
  hashed: [Hashed],
) {
  require not keys.has_conflict(entries), keys.has_each_key_once(hashed, entries)
  require are_codes(codes, values, entries)
  claim hashed.count(item => has_value(item, codes, values, value))
    == keys.count_keys_with(entries, value)

  keys.counts_each_key_once(hashed, entries, value, entries.size)
}

spec fn has_value(item: Hashed, codes: [u32], values: [Int], value: Int) -> Bool {
  item.position < codes.size and values.get(codes[item.position]) == value
}

proof fn same_members(a: [Int], b: [Int]) {
  require has_no_repeats(a),
    has_no_repeats(b),
    (every x in a { b.has(x) }),
    every x in b { a.has(x) }
  claim is_permutation(a, b)

  prove every x in a + b { a.count_of(x) == b.count_of(x) }
}

proof fn same_ranking(counts: [Int], entries: [Entry]) {
  require entries.size <= max_keys, counts.size <= 1 << 48
  require keys.are_counts_of(counts, entries), are_possible(keys.counts_by_rank(entries))
  claim (every count in counts { count >= 0 }) and counts.sum() <= max_keys
  claim counts.filter(count => count > 0).sorted().reversed() == keys.counts_by_rank(entries)

  unfold keys.counts_by_rank(entries)
  by_value = keys.counts_by_value(entries)
  prove every count in counts { count >= 0 }
  prove counts.filter(count => count > 0) == counts.filter(count => count != 0)
  permutation_sum(counts.filter(count => count != 0), by_value, count => count)
  prove counts.sum() == counts.filter(count => count != 0).sum()

  // Ranking the counts doesn't change their total, so the caller's is within the limit too.
  prove by_value.sum() == by_value.sorted().sum()
  prove by_value.sorted().reversed().sum() == by_value.sorted().sum()
  prove counts.filter(count => count > 0).sorted() == by_value.sorted()
}

internal proof fn size_is_told(
  built: Table,
  entries: [Entry],
  counts: [Int],
  fingerprint_bits: FingerprintBits,
  kind: Kind,
  default_count: Int?,
) {
  require keys.is_count_of(default_count, built.default_value(), entries)
  require entries.size <= max_keys, counts.size <= 1 << 48, keys.are_counts_of(counts, entries)
  require built.is_sized_for(entries, fingerprint_bits, kind)
  claim (every count in counts { count >= 0 }) and counts.sum() <= max_keys
  claim built.byte_size() == size_for(ranked_counts(counts), fingerprint_bits, kind, default_count)

  same_ranking(counts, entries)
  prove ranked_counts(counts) == keys.counts_by_rank(entries)
}

internal proof fn no_larger(
  weighted: Table,
  plain: Table,
  entries: [Entry],
  fingerprint_bits: FingerprintBits,
) {
  require weighted.is_sized_for(entries, fingerprint_bits, :weighted),
    plain.is_sized_for(entries, fingerprint_bits, :plain)
  require weighted.default_value() == plain.default_value()
  claim weighted.byte_size() <= plain.byte_size()

  prove weighted.default?.key_count == plain.default?.key_count

  is_told_no_larger(keys.counts_by_rank(entries), fingerprint_bits, plain.default?.key_count)
}

proof fn is_told_no_larger(by_rank: [Int], fingerprint_bits: FingerprintBits, default_count: Int?) {
  claim size_for(by_rank, fingerprint_bits, :weighted, default_count)
    <= size_for(by_rank, fingerprint_bits, :plain, default_count)
}
