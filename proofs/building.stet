// Why solving the equations of the distinct keys gives the right table for all of the entries.

part of keyless

// Each entry's code is the position of its value.
spec fn are_codes(codes: [u32], values: [Int], entries: [Entry]) -> Bool {
  codes.size == entries.size and every i in 0..entries.size {
    codes[i] < values.size and values[codes[i]] == entries[i].value
  }
}

// Each key has one of the codes, and there are no more codes than keys.
spec fn are_coded(hashed: [Hashed], codes: [u32], value_count: Int) -> Bool {
  value_count <= hashed.size <= max_keys and every item in hashed {
    item.position < codes.size and codes[item.position] < value_count
  }
}

spec fn Table.is_table_of(self, hashed: [Hashed], codes: [u32], values: [Int], seed: u64) -> Bool {
  are_coded(hashed, codes, values.size)
    and @seed == seed
    and @key_count == hashed.size
    and is_permutation(@values, values)
    and every item in hashed { @value_for(item.hash) == values[codes[item.position]] }
}

spec fn are_single_row_equations(equations: [Equation], hashed: [Hashed], codes: [u32]) -> Bool {
  equations.size == hashed.size and every k in 0..hashed.size {
    hashed[k].position < codes.size
      and equations[k].hash == hashed[k].hash
      and equations[k].word == u64(codes[hashed[k].position]) ^ fingerprint(hashed[k].hash)
  }
}

spec fn are_hashes(hashed: [Hashed], entries: [Entry], seed: u64) -> Bool {
  keys.has_each_key_once(hashed, entries)
    and every item in hashed { item.hash == keys.hash(entries[item.position].key, seed) }
}

proof fn fingerprint_cancels(code: u64, print: u64, width: Width) {
  spec mask = (u64(1) << width) - 1
  claim if code < u64(1) << width { ((code ^ print) & mask) ^ (print & mask) == code } by bits
}

proof fn code_is_read(built: Table, equation: Equation, code: u32) {
  require built.body is :row(row) and peeling.is_solved(equation, row.cells, row.layout)
  require equation.word == u64(code) ^ fingerprint(equation.hash)
  require code < built.values.size
  claim built.value_for(equation.hash) == built.values[code]

  if built.body is :row(row) {
    fingerprint_cancels(code, fingerprint(equation.hash), row.cells.width)
  }
}

// Each of the entries' values is listed once, and there are no others.
spec fn are_values_of(values: [Int], entries: [Entry]) -> Bool {
  has_no_repeats(values)
    and (every entry in entries { values.has(entry.value) })
    and every value in values {
      any entry in entries { entry.value == value }
    }
}

proof fn same_values(reordered: [Int], values: [Int], entries: [Entry]) {
  require is_permutation(reordered, values), are_values_of(values, entries)
  claim are_values_of(reordered, entries)
}

spec fn are_counts_by_code(counts: [Int], hashed: [Hashed], codes: [u32]) -> Bool {
  every code in 0..counts.size {
    counts[code] == hashed.count(item => has_code(item, codes, code))
  }
}

spec fn has_code(item: Hashed, codes: [u32], code: Int) -> Bool {
  item.position < codes.size and codes[item.position] == code
}

// The equations stand for the distinct keys, so the keys have a knot exactly when they do.
proof fn same_knots(
  entries: [Entry],
  seed: u64,
  hashed: [Hashed],
  equations: [Equation],
  layout: Layout,
) {
  require entries.size <= max_keys, hashed.size <= max_keys, hashed.size == keys.count_keys(entries)
  require layout == Layout.for_keys(hashed.size), stand_for(equations, hashed, entries, seed)
  claim has_knot(entries, seed) == peeling.has_knot(equations, layout)

  prove every knot: List<Int> {
    if peeling.is_knot(knot, equations, layout) { has_knot(entries, seed) }
  } by {
    of_keys = knot.map(k => position_of(hashed, k))
    knot_of_keys(knot, of_keys, entries, seed, hashed, equations, layout)
  }

  prove every knot: List<Int> {
    if is_knot(knot, entries, seed, layout) { peeling.has_knot(equations, layout) }
  } by {
    of_equations = knot.map(at => equation_of(hashed, entries, at))
    knot_of_equations(knot, of_equations, entries, seed, hashed, equations, layout)
  }
}

spec fn stand_for(equations: [Equation], hashed: [Hashed], entries: [Entry], seed: u64) -> Bool {
  are_hashes(hashed, entries, seed)
    and equations.size == hashed.size
    and every k in 0..hashed.size { equations[k].hash == hashed[k].hash }
}

spec fn position_of(hashed: [Hashed], k: Int) -> Int {
  if 0 <= k < hashed.size { hashed[k].position } else { 0 }
}

spec fn equation_of(hashed: [Hashed], entries: [Entry], at: Int) -> Int {
  opaque

  claim if keys.has_each_key_once(hashed, entries) and 0 <= at < entries.size {
    0 <= result < hashed.size and keys.have_same_key(entries, hashed[result].position, at)
  }

  hashed.find_where(item => keys.have_same_key(entries, item.position, at)) else 0
}

proof fn knot_of_keys(
  knot: [Int],
  of_keys: [Int],
  entries: [Entry],
  seed: u64,
  hashed: [Hashed],
  equations: [Equation],
  layout: Layout,
) {
  require stand_for(equations, hashed, entries, seed), peeling.is_knot(knot, equations, layout)
  require of_keys.size == knot.size,
    every i in 0..knot.size { of_keys[i] == position_of(hashed, knot[i]) }
  claim is_knot(of_keys, entries, seed, layout)
}

proof fn knot_of_equations(
  knot: [Int],
  of_equations: [Int],
  entries: [Entry],
  seed: u64,
  hashed: [Hashed],
  equations: [Equation],
  layout: Layout,
) {
  require stand_for(equations, hashed, entries, seed), is_knot(knot, entries, seed, layout)
  require of_equations.size == knot.size,
    every i in 0..knot.size { of_equations[i] == equation_of(hashed, entries, knot[i]) }
  claim peeling.is_knot(of_equations, equations, layout)
}

// Each value belongs to some key, and no key has two.
proof fn no_more_values_than_keys(values: [Int], entries: [Entry], hashed: [Hashed]) {
  require not keys.has_conflict(entries),
    keys.has_each_key_once(hashed, entries),
    has_no_repeats(values)
  require every value in values {
    any entry in entries { entry.value == value }
  }

  claim values.size <= hashed.size

  pigeonhole_in_range(values, value => owner_of(hashed, entries, value), 0, hashed.size)
}

spec fn owner_of(hashed: [Hashed], entries: [Entry], value: Int) -> Int {
  equation_of(hashed, entries, entries.find_where(entry => entry.value == value) else 0)
}
