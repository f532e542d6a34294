// A compact frozen table that returns a small value for each known key, without keeping the keys.
//
//     entries = [Entry { key: "heron", value: 1 }, Entry { key: "otter", value: 2 }]
//     animals = keyless.build(entries, seeds: [1, 2, 3, 4, 5, 6, 7, 8])
//     expect animals.get("otter") == 2
//
// The table lists each distinct value once, and a value's code is its position in that list. Each
// key's hash points to three cells, whose exclusive-or gives the code of its value, masked by the
// key's fingerprint. For a stranger the fingerprint doesn't cancel out, which leaves a random code.
// So each bit that a cell has beyond what the codes need halves the chance that it's in the list.
//
// That's a plain table. A weighted one lists its values with the commonest first, and spells out a
// key's position in that list over several such rows of cells, as plan.stet describes. Either
// kind may start with rows that sift out the keys that have its default.

pub module

part saving, sizing, weighting, proofs/building, proofs/saving, proofs/sizing

import ./cascade { Cascade, Ranked }
import ./cells { Cells, Width, packed_size }
import ./keys { Hashed, fingerprint }
import ./layout { Layout, max_keys }
import ./peeling { Equation }
import ./plan { Plan, RankCount, Stage }

pub type KeyCount = layout.KeyCount

// A key and its value, as in `Entry { key: "heron", value: 1 }`. The key is any bytes or text. It's
// borrowed, and only has to last until the table is built.
pub type Entry = keys.Entry

// Has the positions, `first` and `second`, of two entries with the same key and different values.
pub type Conflict = keys.Conflict

// Each bit halves the chance of accepting an unknown key, and makes every cell one bit wider.
pub type FingerprintBits = Int where 0 <= it <= 32

// In a plain table every key costs the same, and in a weighted one common values cost fewer bits.
pub type Kind = plain | weighted

pub type Table {
  // The seed that the table was built with, which is the first one that didn't stall.
  pub readonly seed: u64,
  pub readonly key_count: KeyCount,
  values: List<Int>,
  body: Body,
  default: Default?,
}
  // `from_bytes` asks for these, so no table can be saved that it would refuse.
  claim @values.size <= @key_count and @body.suits(@values.size)
  claim if @default is some(given) { given.key_count <= @key_count }
  claim if @body is :staged(:plain, _) { @default is not none }

// The value for keys that would get none, and how many of the table's own keys have it.
data Default { value: Int, key_count: KeyCount }

// A plain table only has stages if it sifts out its default's keys.
type Body = row(Row) | staged(Kind, Cascade)

type Row { layout: Layout, cells: Cells } where cells.count == layout.cell_count()

spec fn Body.suits(self, value_count: KeyCount) -> Bool {
  match self {
    :row(row) => code_width(value_count) <= row.cells.width
    :staged(kind, staged) => staged.plan.value_count == rank_count(kind, value_count)
  }
}

// A plain table's stages lead to its default, or to any code of the width that the others need.
fn rank_count(kind: Kind, value_count: KeyCount) -> RankCount {
  if kind == :plain and value_count > 1 {
    1 + (1 << code_width(value_count - 1))
  } else {
    value_count
  }
}

pub fn Table.kind(self) -> Kind {
  match @body {
    :row(_) => :plain
    :staged(kind, _) => kind
  }
}

// Returns none if the table was built without a default.
pub fn Table.default_value(self) -> Int? { @default?.value }

pub type BuildError = conflict(Conflict) | no_seeds | every_seed_stalled | too_many_entries

BuildError is Shown {
  fn text(self) -> Text {
    match self {
      :conflict(Conflict { first, second }) =>
        "entries {first} and {second} have the same key but different values"
      :no_seeds => "no seeds were given for hashing the keys"
      :every_seed_stalled => "peeling stalled with every seed, so try some others"
      :too_many_entries => "a table can't be built from more than {max_keys.with_commas()} entries"
    }
  }
}

// Builds a table with the first of the seeds for which peeling doesn't stall. Few seeds stall, so
// eight different ones are plenty. If other people choose the keys, use random seeds, since anyone
// who knows them can pick keys that make them all stall. An entry may be repeated, and counts once.
//
// If a weighted table would be no smaller than the plain one, it builds the plain one.
//
// A table with a `default` returns that wherever it would return none. No entry needs to have it,
// and those that do take little room.
//
// If `fingerprint_bits` is left out, it's 8 with a default and 0 without. With 0 bits, it may be
// that no stranger gets the default.
pub fn build(
  entries: [Entry],
  seeds: [u64],
  fingerprint_bits: FingerprintBits? = none,
  kind: Kind = :plain,
  default: Int? = none,
) -> Table fails BuildError {
  claim never panics
  claim terminates
  claim if succeeds {
    every entry in entries { result.get(entry.key) == entry.value }
  }

  claim if succeeds { result.default_value() == default }

  // The table can't make up a value, even for a stranger.
  claim if succeeds {
    every value in result.values {
      any entry in entries { entry.value == value }
    }
  }

  claim if succeeds {
    result.key_count == keys.count_keys(entries) and has_no_repeats(result.values)
  }

  spec bits = bits_for(fingerprint_bits, has_default: default is not none)
  claim if succeeds and kind == :plain and default is none { result.is_plain_with(bits) }

  // The size depends only on the number of keys for each value. proved.stet shows that it's the one
  // that `saved_size` tells.
  claim if succeeds { result.is_sized_for(entries, bits, kind) }

  // Each outcome has its own condition. Between them, they cover every call. The limit is written
  // out, so that a change to `max_keys` can't change what's promised.
  spec is_too_many = entries.size > 1 << 31
  spec is_tried = seeds.size > 0 and not is_too_many
  spec is_peeled = is_tried and not keys.has_conflict(entries)

  claim (fails :no_seeds) == (seeds.size == 0)
  claim (fails :too_many_entries) == (seeds.size > 0 and is_too_many)
  claim (fails :conflict(_)) == (is_tried and keys.has_conflict(entries))
  claim if fails :conflict(found) {
    keys.is_earliest_conflict(entries, found.first, found.second)
  }

  claim (fails :every_seed_stalled)
    == (is_peeled and every seed in seeds { stalls(entries, seed, bits, kind, default) })

  // The seed that's used is the first that doesn't stall.
  claim if succeeds {
    seeds.has(result.seed) and not stalls(entries, result.seed, bits, kind, default)
  }

  claim if succeeds {
    any at in 0..seeds.size {
      seeds[at] == result.seed
        and every earlier in 0..at { stalls(entries, seeds[earlier], bits, kind, default) }
    }
  }

  if seeds.is_empty() { fail :no_seeds }
  if entries.size > max_keys { fail :too_many_entries }

  chosen_bits = bits_for(fingerprint_bits, has_default: default is not none)
  (values, codes) = assign_codes(entries)
  for tried, seed in seeds {
    // A conflict is found with the first seed.
    invariant tried == 0 or not keys.has_conflict(entries)

    // A seed is only passed over because it stalled.
    invariant every earlier in 0..tried { stalls(entries, seeds[earlier], bits, kind, default) }

    attempt = table_for(entries, values, codes, seed, chosen_bits, kind, default) catch found {
      fail :conflict(found)
    }

    built = attempt else continue

    // This is proved never to panic. It's a last defense against a fault in the machine, since
    // nothing could notice a wrong answer once the keys are gone.
    if not entries.all(entry => built.get(entry.key) == entry.value) {
      panic("peeling finished, but a key doesn't return its value")
    }

    return built
  }

  fail :every_seed_stalled
}

// Without fingerprints it may be that no stranger gets the default, so a default comes with some.
internal fn bits_for(asked: FingerprintBits?, has_default: Bool) -> FingerprintBits {
  claim if asked is some(bits) { result == bits }

  asked else if has_default { 8 } else { 0 }
}

// Returns none if the seed stalls.
fn table_for(
  entries: [Entry],
  values: [Int],
  codes: [u32],
  seed: u64,
  fingerprint_bits: FingerprintBits,
  kind: Kind,
  default: Int?,
) -> Table? fails Conflict {
  proved require entries.size <= max_keys and are_codes(codes, values, entries)
  proved require are_values_of(values, entries)
  claim never panics
  claim terminates
  claim fails == keys.has_conflict(entries)
  claim if fails Conflict { first, second } { keys.is_earliest_conflict(entries, first, second) }
  claim if succeeds and kind == :plain and default is none {
    (result is none) == has_knot(entries, seed)
  }

  claim if succeeds and result is some(built) {
    built.seed == seed
      and built.default_value() == default
      and built.key_count == keys.count_keys(entries)
      and are_values_of(built.values, entries)
      and every entry in entries { built.value_for(keys.hash(entry.key, seed)) == entry.value }
  }

  claim if succeeds and result is some(built) and kind == :plain and default is none {
    built.is_plain_with(fingerprint_bits)
  }

  claim if succeeds and result is some(built) {
    built.is_sized_for(entries, fingerprint_bits, kind)
  }

  hashed = keys.without_repeats(entries, key => keys.hash(key, seed))
  proof no_more_values_than_keys(values, entries, hashed)
  spec tallies = count_by_code(hashed, codes, values.size)
  proof {
    tallies_are_counts(tallies, values, entries, codes, hashed)
    if default is some(value) { default_is_counted(value, values, entries, codes, hashed) }
    same_knots(entries, seed, hashed, equations_for(hashed, codes), Layout.for_keys(hashed.size))
  }

  counted = default.map(value => Default {
    value,
    key_count: hashed.count(item => values[codes[item.position]] == value),
  })

  built = try if kind == :plain and default is none {
    plain_table(hashed, codes, values, seed, fingerprint_bits, none)
  } else {
    smaller_table(hashed, codes, values, seed, fingerprint_bits, kind, counted)
  }

  proof {
    prove keys.is_count_of(counted?.key_count, default, entries)
    prove built.has_size_for(rank_counts(tallies), entries, fingerprint_bits, kind)
    same_values(built.values, values, entries)
  }

  built
}

fn plain_table(
  take hashed: List<Hashed>,
  codes: [u32],
  values: [Int],
  seed: u64,
  fingerprint_bits: FingerprintBits,
  default: Default?,
) -> Table? {
  proved require are_coded(hashed, codes, values.size)
  proved require every count in count_by_code(hashed, codes, values.size) { count > 0 }
  proved require if default is some(given) { given.key_count <= hashed.size }
  claim never panics
  claim terminates
  claim (result is none)
    == peeling.has_knot(equations_for(hashed, codes), Layout.for_keys(hashed.size))
  claim if result is some(built) {
    built.is_table_of(hashed, codes, values, seed)
      and built.default == default
      and built.is_plain_with(fingerprint_bits)
      and built.byte_size()
        == size_for(
          rank_counts(count_by_code(hashed, codes, values.size)),
          fingerprint_bits,
          :plain,
          none,
        ) + default_size(default is not none)
  }

  equations = equations_for(hashed, codes)

  // Peeling is when a build takes the most memory, so the hashes are freed first.
  spec items = hashed
  _ = take hashed

  layout = Layout.for_keys(equations.size)
  cells = try peeling.solve(equations, layout, code_width(values.size) + fingerprint_bits)
  built = Table {
    seed,
    key_count: equations.size,
    values,
    body: :row(Row { layout, cells }),
    default,
  }

  proof has_plain_size(built, count_by_code(items, codes, values.size), fingerprint_bits)
  prove every k in 0..items.size {
    built.value_for(items[k].hash) == values[codes[items[k].position]]
  } by {
    code_is_read(built, equations[k], codes[items[k].position])
  }

  built
}

// A plain table's size depends only on the numbers of distinct keys and values, and on the
// fingerprint bits.
spec fn Table.is_plain_with(self, fingerprint_bits: FingerprintBits) -> Bool {
  opaque
  @body is :row(row)
    and row.layout == Layout.for_keys(@key_count)
    and row.cells.width == code_width(@values.size) + fingerprint_bits
}

// For a weighted table or one with a default, this only says that whether a seed stalls doesn't
// depend on the other seeds.
spec fn stalls(
  entries: [Entry],
  seed: u64,
  fingerprint_bits: FingerprintBits,
  kind: Kind,
  default: Int?,
) -> Bool {
  if kind == :plain and default is none { return has_knot(entries, seed) }
  if entries.size > max_keys { return false }
  (values, codes) = assign_codes(entries)
  table_for(entries, values, codes, seed, fingerprint_bits, kind, default) returns none
}

// Peeling stalls if there's a knot: some keys, of which none has a cell that the others don't use.
spec fn has_knot(entries: [Entry], seed: u64) -> Bool {
  opaque
  key_count = keys.count_keys(entries)
  0 <= key_count <= max_keys
    and any knot: List<Int> { is_knot(knot, entries, seed, Layout.for_keys(key_count)) }
}

// The knot is given by the positions of its keys' entries.
spec fn is_knot(knot: [Int], entries: [Entry], seed: u64, layout: Layout) -> Bool {
  knot.size > 0 and (every at in knot { 0 <= at < entries.size }) and every at in knot {
    every cell: Int {
      if layout.points_to(keys.hash(entries[at].key, seed), cell) {
        any other in knot {
          entries[other].key != entries[at].key
            and layout.points_to(keys.hash(entries[other].key, seed), cell)
        }
      }
    }
  }
}

// Returns the value of a key that the table was built with. For any other key it returns either
// one of the table's values or its default, which is none if it wasn't given one.
pub inline fn Table.get(self, key: [u8]) -> Int? {
  claim never panics
  claim never allocates
  claim if result is some(value) { @values.has(value) or @default_value() == value }
  claim if @default_value() is not none { result is not none }
  claim result == (@value_for(keys.hash(key, @seed)) else @default_value())

  hash = keys.hash(key, @seed)
  code = match @body {
    :row(row) => row.code_of(hash)
    :staged(_, staged) => staged.rank_of(hash) else return @default_value()
  }

  @values.get(code) else @default_value()
}

inline fn Row.code_of(self, hash: u64) -> Int {
  [a, b, c] = @layout.cells_of(hash)
  Int(@cells.get(a) ^ @cells.get(b) ^ @cells.get(c) ^ @cells.truncate(fingerprint(hash)))
}

spec fn Table.value_for(self, hash: u64) -> Int? {
  match @body {
    :row(Row { layout, cells }) => {
      [a, b, c] = layout.cells_of(hash)
      code = cells.cell(a) ^ cells.cell(b) ^ cells.cell(c) ^ cells.truncate(fingerprint(hash))
      if code < @values.size { @values[code] } else { none }
    }
    :staged(_, staged) => @values.get(try staged.rank_from(0, 0, hash))
  }
}

// Estimates the chance, from 0 to 1, that `get` gives an unknown key a value other than the
// default. It doesn't hold for keys that were chosen by someone who has the table or knows its
// seed.
pub fn Table.false_accept_chance(self) -> F64 {
  // A stranger either has the same 64-bit hash as a known key, or gets a random code.
  same_hash = F64(@key_count - (@default?.key_count else 0)) / 2.0.powi(64)
  code_is_listed = match @body {
    :row(row) => F64(@values.count(value => @default_value() != value)) / 2.0.powi(row.cells.width)
    :staged(_, staged) if @default is none => 2.0.powi(-staged.plan.fingerprint_bits())
    :staged(_, staged) => @chance_of_other_values(staged.plan)
  }

  code_is_listed + (1.0 - code_is_listed) * same_hash
}

fn Table.chance_of_other_values(self, planned: Plan) -> F64 {
  var chance = 0.0
  for rank, value in @values {
    if @default_value() != value { chance += planned.chance_of(rank) }
  }

  chance
}

fn equations_for(hashed: [Hashed], codes: [u32]) -> List<Equation> {
  proved require every item in hashed { item.position < codes.size }
  claim are_equations_for(result, hashed, codes)

  hashed.map(item => Equation {
    hash: item.hash,
    word: u64(codes[item.position]) ^ fingerprint(item.hash),
  })
}

// Returns the distinct values in the order that they first appear, and each entry's code.
fn assign_codes(entries: [Entry]) -> (List<Int>, List<u32>) {
  proved require entries.size <= max_keys
  claim result.0.size <= entries.size and are_codes(result.1, result.0, entries)
  claim has_no_repeats(result.0)
  claim every value in result.0 {
    any entry in entries { entry.value == value }
  }

  var code_of = Map<Int, u32>(), codes = List<u32>()
  codes.reserve(entries.size)
  for at, entry in entries {
    invariant code_of.size <= at and codes.size == at
    invariant every code, pair in code_of.entry_list() { pair.value == code }
    invariant every i in 0..at {
      codes[i] < code_of.size and code_of.entry_list()[codes[i]].key == entries[i].value
    }

    codes.push(code_of.get_or_insert(entry.value, u32(code_of.size)))
  }

  (code_of.keys(), codes)
}

spec fn has_no_repeats(values: [Int]) -> Bool {
  every later in 0..values.size {
    every i in 0..later { values[i] != values[later] }
  }
}

// The fewest bits that give each value a code of its own.
fn code_width(value_count: KeyCount) -> Int {
  claim 0 <= result <= 31 and value_count <= 1 << result
  claim result == 0 or value_count > 1 << (result - 1)

  if value_count == 0 { 0 } else { u64(value_count - 1).bit_width() }
}
