// Makes a table from the entries with one seed, for `build`.

part of keyless

// Returns none if the seed stalls.
fn table_for(
  entries: [Entry],
  values: [Int],
  codes: [u32],
  seed: u64,
  fingerprint_bits: FingerprintBits,
  kind: Kind,
  default: Int?,
) -> Table? fails Conflict {
  proved require entries.size <= max_keys and are_codes(codes, values, entries)
  proved require are_values_of(values, entries)
  claim never panics
  claim terminates
  claim fails == keys.has_conflict(entries)
  claim if fails Conflict { first, second } { keys.is_earliest_conflict(entries, first, second) }
  claim if succeeds and kind == :plain and default is none {
    (result is none) == has_knot(entries, seed)
  }

  claim if succeeds and result is some(built) {
    built.seed == seed
      and built.default_value() == default
      and built.key_count == keys.count_keys(entries)
      and are_values_of(built.values, entries)
      and every entry in entries { built.value_for(keys.hash(entry.key, seed)) == entry.value }
  }

  claim if succeeds and result is some(built) and kind == :plain and default is none {
    built.is_single_row_with(fingerprint_bits)
  }

  claim if succeeds and result is some(built) {
    built.is_sized_for(entries, fingerprint_bits, kind)
  }

  hashed = keys.without_repeats(entries, key => keys.hash(key, seed))
  proof no_more_values_than_keys(values, entries, hashed)
  spec tallies = count_by_code(hashed, codes, values.size)
  proof {
    tallies_are_counts(tallies, values, entries, codes, hashed)
    if default is some(value) { default_is_counted(value, values, entries, codes, hashed) }
    same_knots(
      entries,
      seed,
      hashed,
      single_row_equations(hashed, codes),
      Layout.for_keys(hashed.size),
    )
  }

  counted = default.map(value => Default {
    value,
    key_count: hashed.count(item => values[codes[item.position]] == value),
  })

  built = try row_or_staged_table(hashed, codes, values, seed, fingerprint_bits, kind, counted)
  proof {
    prove keys.is_count_of(counted?.key_count, default, entries)
    prove built.has_size_for(ranked_counts(tallies), entries, fingerprint_bits, kind)
    same_values(built.values, values, entries)
  }

  built
}

// Builds the distinct keys into stages if that saves room, and otherwise into a single row. Returns
// none if the seed stalls.
fn row_or_staged_table(
  take hashed: List<Hashed>,
  codes: [u32],
  values: [Int],
  seed: u64,
  fingerprint_bits: FingerprintBits,
  kind: Kind,
  default: Default?,
) -> Table? {
  proved require are_coded(hashed, codes, values.size)
  proved require every count in count_by_code(hashed, codes, values.size) { count > 0 }
  proved require if default is some(given) { given.key_count <= hashed.size }
  claim never panics
  claim terminates
  claim if result is some(built) {
    built.is_table_of(hashed, codes, values, seed)
      and built.default == default
      and built.byte_size() == size_for(
        ranked_counts(count_by_code(hashed, codes, values.size)),
        fingerprint_bits,
        kind,
        default?.key_count,
      )
  }

  claim if kind == :plain and default is none {
    (result is none)
      == peeling.has_knot(single_row_equations(hashed, codes), Layout.for_keys(hashed.size))
  }

  claim if kind == :plain and default is none and result is some(built) {
    built.is_single_row_with(fingerprint_bits)
  }

  // Counting takes time, so it's skipped if there's nothing to weight or to sift out.
  if kind == :weighted or default is not none {
    counts = count_by_code(hashed, codes, values.size)
    prove ranked_counts(counts).size == values.size
    if staging_for(ranked_counts(counts), fingerprint_bits, kind, default?.key_count)
        is some(staging) {
      return staged_table(hashed, codes, values, counts, seed, staging, default)
    }
  }

  single_row_table(hashed, codes, values, seed, fingerprint_bits, default)
}

// Returns none if the seed stalls.
fn single_row_table(
  take hashed: List<Hashed>,
  codes: [u32],
  values: [Int],
  seed: u64,
  fingerprint_bits: FingerprintBits,
  default: Default?,
) -> Table? {
  proved require are_coded(hashed, codes, values.size)
  proved require every count in count_by_code(hashed, codes, values.size) { count > 0 }
  proved require if default is some(given) { given.key_count <= hashed.size }
  claim never panics
  claim terminates
  claim (result is none)
    == peeling.has_knot(single_row_equations(hashed, codes), Layout.for_keys(hashed.size))
  claim if result is some(built) {
    built.is_table_of(hashed, codes, values, seed)
      and built.default == default
      and built.is_single_row_with(fingerprint_bits)
      and built.byte_size()
        == size_for(
          ranked_counts(count_by_code(hashed, codes, values.size)),
          fingerprint_bits,
          :plain,
          none,
        ) + default_size(default is not none)
  }

  equations = single_row_equations(hashed, codes)

  // Peeling is when a build takes the most memory, so the hashes are freed first.
  spec items = hashed
  _ = take hashed

  layout = Layout.for_keys(equations.size)
  cells = try peeling.solve(equations, layout, code_width(values.size) + fingerprint_bits)
  built = Table {
    seed,
    key_count: equations.size,
    values,
    body: :row(SingleRow { layout, cells }),
    default,
  }

  proof has_single_row_size(built, count_by_code(items, codes, values.size), fingerprint_bits)
  prove every k in 0..items.size {
    built.value_for(items[k].hash) == values[codes[items[k].position]]
  } by {
    code_is_read(built, equations[k], codes[items[k].position])
  }

  built
}

// A single row's size depends only on the numbers of distinct keys and values, and on the
// fingerprint bits.
spec fn Table.is_single_row_with(self, fingerprint_bits: FingerprintBits) -> Bool {
  opaque
  @body is :row(row)
    and row.layout == Layout.for_keys(@key_count)
    and row.cells.width == code_width(@values.size) + fingerprint_bits
}

fn single_row_equations(hashed: [Hashed], codes: [u32]) -> List<Equation> {
  proved require every item in hashed { item.position < codes.size }
  claim are_single_row_equations(result, hashed, codes)

  hashed.map(item => Equation {
    hash: item.hash,
    word: u64(codes[item.position]) ^ fingerprint(item.hash),
  })
}

// Returns none if the seed stalls.
fn staged_table(
  take hashed: List<Hashed>,
  codes: [u32],
  values: [Int],
  counts: [Int],
  seed: u64,
  staging: Staging,
  default: Default?,
) -> Table? {
  proved require are_coded(hashed, codes, values.size)
  proved require counts.size == values.size and every count in counts { count > 0 }
  proved require if default is some(given) { given.key_count <= hashed.size }
  proved require staging.kind == :weighted or default is not none
  proved require staging.plan.rank_count == rank_count_for(staging.kind, values.size)
  proved require plan.byte_size(staging.plan.stages) <= 1 << 40
  claim never panics
  claim terminates
  claim if result is some(built) {
    built.is_table_of(hashed, codes, values, seed)
      and built.default == default
      and built.body.byte_size() == plan.byte_size(staging.plan.stages)
  }

  first = if staging.is_sifted { default?.value } else { none }
  (by_rank, rank_of) = rank_values(values, counts, first)
  ranked = hashed.map(item => Ranked { hash: item.hash, rank: rank_of[codes[item.position]] })

  // As in `single_row_table`, the hashes are freed before peeling.
  _ = take hashed

  staged = try cascade.solve(ranked, staging.plan)
  Table {
    seed,
    key_count: ranked.size,
    values: by_rank,
    body: :staged(staging.kind, staged),
    default,
  }
}

// Returns the values with `first` and then the commonest ahead, and each code's rank. Values with
// the same count stay in the order that they first appeared.
fn rank_values(values: [Int], counts: [Int], first: Int?) -> (List<Int>, List<u32>) {
  proved require counts.size == values.size <= max_keys and every count in counts { count > 0 }
  claim never panics
  claim is_permutation(result.0, values) and result.0.size == values.size == result.1.size
  claim every code, rank in result.1 { rank < values.size and result.0[rank] == values[code] }

  var codes_by_rank = List.filled_by(values.size, code => code)
  spec unsorted = codes_by_rank
  codes_by_rank.sort_by_int(code => if first == values[code] {
    Int.min_value()
  } else {
    -counts[code]
  })

  var rank_of = List.filled(values.size, u32(0))
  for rank, code in codes_by_rank {
    invariant every done in codes_by_rank[..rank] {
      rank_of[done] < values.size and codes_by_rank[rank_of[done]] == done
    }

    rank_of[code] = u32(rank)
  }

  by_rank = codes_by_rank.map(code => values[code])
  prove unsorted.map(code => values.get(code) else 0) == values
  (by_rank, rank_of)
}

// The number of keys that have each code.
fn count_by_code(hashed: [Hashed], codes: [u32], value_count: Size) -> List<Int> {
  proved require are_coded(hashed, codes, value_count)
  claim never panics
  claim result.size == value_count and result.sum() == hashed.size
  claim are_counts_by_code(result, hashed, codes)

  var counts = List.filled(value_count, 0)
  for item in hashed { counts[codes[item.position]] += 1 }
  counts
}

// Returns the distinct values in the order that they first appear, and each entry's code.
fn assign_codes(entries: [Entry]) -> (List<Int>, List<u32>) {
  proved require entries.size <= max_keys
  claim result.0.size <= entries.size and are_codes(result.1, result.0, entries)
  claim has_no_repeats(result.0)
  claim every value in result.0 {
    any entry in entries { entry.value == value }
  }

  var code_of = Map<Int, u32>(), codes = List<u32>()
  codes.reserve(entries.size)
  for at, entry in entries {
    invariant code_of.size <= at and codes.size == at
    invariant every code, pair in code_of.entry_list() { pair.value == code }
    invariant every i in 0..at {
      codes[i] < code_of.size and code_of.entry_list()[codes[i]].key == entries[i].value
    }

    codes.push(code_of.get_or_insert(entry.value, u32(code_of.size)))
  }

  (code_of.keys(), codes)
}

spec fn has_no_repeats(values: [Int]) -> Bool {
  every later in 0..values.size {
    every i in 0..later { values[i] != values[later] }
  }
}
