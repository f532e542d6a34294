// A compact frozen table that returns a small value for each known key, without keeping the keys.
//
//     entries = [Entry { key: "heron", value: 1 }, Entry { key: "otter", value: 2 }]
//     animals = keyless.build(entries, seeds: [1, 2, 3, 4, 5, 6, 7, 8])
//     expect animals.get("otter") == 2
//
// This file has `build` and the calls that read a table. The package's other calls are
// `saved_size`, in sizing.stet, and `Table.to_bytes` and `Table.from_bytes`, in saving.stet.
//
// The table lists each distinct value once, and a value's code is its position in that list. Each
// key's hash points to three cells, whose exclusive-or gives the code of its value, masked by the
// key's fingerprint. For a stranger the fingerprint doesn't cancel out, which leaves a random code.
// So each bit that a cell has beyond what the codes need halves the chance that it's in the list.
//
// That's a single row of cells. A table may instead spell out the position over several such rows,
// called stages, as plan.stet describes. A weighted table uses them to spend fewer bits on its
// commoner values, and either kind may use them to sift out the keys that have its default.

pub module

part body, building, saving, sizing, stalling
part proofs/building, proofs/saving, proofs/sizing

import ./cascade { Cascade, Ranked }
import ./cells { Cells, Width, packed_size }
import ./keys { Hashed, fingerprint }
import ./layout { Layout, max_keys }
import ./peeling { Equation }
import ./plan { Plan, RankCount, Stage }
import ./words { read_word }

pub type KeyCount = layout.KeyCount

// A key and its value, as in `Entry { key: "heron", value: 1 }`. The key is any bytes or text. It's
// borrowed, and only has to last until the table is built.
pub type Entry = keys.Entry

// Has the positions, `first` and `second`, of two entries with the same key and different values.
pub type Conflict = keys.Conflict

// Each bit halves the chance of accepting an unknown key, and makes every cell one bit wider.
pub type FingerprintBits = Int where 0 <= it <= 32

// In a plain table every key costs the same, and in a weighted one common values cost fewer bits.
pub type Kind = plain | weighted

pub type Table {
  // The seed that the table was built with, which is the first one that didn't stall.
  pub readonly seed: u64,
  pub readonly key_count: KeyCount,
  values: List<Int>,
  body: Body,
  default: Default?,
}
  // `from_bytes` asks for these, so no table can be saved that it would refuse.
  claim @values.size <= @key_count and @body.suits(@values.size)
  claim if @default is some(given) { given.key_count <= @key_count }
  claim if @body is :staged(:plain, _) { @default is not none }

// The value for keys that would get none, and how many of the table's own keys have it.
data Default { value: Int, key_count: KeyCount }

pub type BuildError = conflict(Conflict) | no_seeds | every_seed_stalled | too_many_entries

BuildError is Shown {
  fn text(self) -> Text {
    match self {
      :conflict(Conflict { first, second }) =>
        "entries {first} and {second} have the same key but different values"
      :no_seeds => "no seeds were given for hashing the keys"
      :every_seed_stalled => "peeling stalled with every seed, so try some others"
      :too_many_entries => "a table can't be built from more than {max_keys.with_commas()} entries"
    }
  }
}

// Builds a table with the first of the seeds for which peeling doesn't stall. Few seeds stall, so
// eight different ones are plenty. If other people choose the keys, use random seeds, since anyone
// who knows them can pick keys that make them all stall. An entry may be repeated, and counts once.
//
// If a weighted table would be no smaller than the plain one, it builds the plain one.
//
// A table with a `default` returns that wherever it would return none. No entry needs to have it,
// and those that do take little room.
//
// If `fingerprint_bits` is left out, it's 8 with a default and 0 without. With 0 bits, it may be
// that no stranger gets the default.
pub fn build(
  entries: [Entry],
  seeds: [u64],
  fingerprint_bits: FingerprintBits? = none,
  kind: Kind = :plain,
  default: Int? = none,
) -> Table fails BuildError {
  claim never panics
  claim terminates
  claim if succeeds {
    every entry in entries { result.get(entry.key) == entry.value }
  }

  claim if succeeds { result.default_value() == default }

  // The table can't make up a value, even for a stranger.
  claim if succeeds {
    every value in result.values {
      any entry in entries { entry.value == value }
    }
  }

  claim if succeeds {
    result.key_count == keys.count_keys(entries) and has_no_repeats(result.values)
  }

  spec bits = bits_for(fingerprint_bits, has_default: default is not none)
  claim if succeeds and kind == :plain and default is none { result.is_single_row_with(bits) }

  // The size depends only on the number of keys for each value. proved.stet shows that it's the one
  // that `saved_size` tells.
  claim if succeeds { result.is_sized_for(entries, bits, kind) }

  // Each outcome has its own condition. Between them, they cover every call. The limit is written
  // out, so that a change to `max_keys` can't change what's promised.
  spec is_too_many = entries.size > 1 << 31
  spec is_tried = seeds.size > 0 and not is_too_many
  spec is_peeled = is_tried and not keys.has_conflict(entries)

  claim (fails :no_seeds) == (seeds.size == 0)
  claim (fails :too_many_entries) == (seeds.size > 0 and is_too_many)
  claim (fails :conflict(_)) == (is_tried and keys.has_conflict(entries))
  claim if fails :conflict(found) {
    keys.is_earliest_conflict(entries, found.first, found.second)
  }

  claim (fails :every_seed_stalled)
    == (is_peeled and every seed in seeds { stalls(entries, seed, bits, kind, default) })

  // The seed that's used is the first that doesn't stall.
  claim if succeeds {
    seeds.has(result.seed) and not stalls(entries, result.seed, bits, kind, default)
  }

  claim if succeeds {
    any at in 0..seeds.size {
      seeds[at] == result.seed
        and every earlier in 0..at { stalls(entries, seeds[earlier], bits, kind, default) }
    }
  }

  if seeds.is_empty() { fail :no_seeds }
  if entries.size > max_keys { fail :too_many_entries }

  chosen_bits = bits_for(fingerprint_bits, has_default: default is not none)
  (values, codes) = assign_codes(entries)
  for tried, seed in seeds {
    // A conflict is found with the first seed.
    invariant tried == 0 or not keys.has_conflict(entries)

    // A seed is only passed over because it stalled.
    invariant every earlier in 0..tried { stalls(entries, seeds[earlier], bits, kind, default) }

    attempt = table_for(entries, values, codes, seed, chosen_bits, kind, default) catch found {
      fail :conflict(found)
    }

    built = attempt else continue

    // This is proved never to panic. It's a last defense against a fault in the machine, since
    // nothing could notice a wrong answer once the keys are gone.
    if not entries.all(entry => built.get(entry.key) == entry.value) {
      panic("peeling finished, but a key doesn't return its value")
    }

    return built
  }

  fail :every_seed_stalled
}

// Without fingerprints it may be that no stranger gets the default, so a default comes with some.
internal fn bits_for(asked: FingerprintBits?, has_default: Bool) -> FingerprintBits {
  claim if asked is some(bits) { result == bits }

  asked else if has_default { 8 } else { 0 }
}

// Returns the value of a key that the table was built with. For any other key it returns either
// one of the table's values or its default, which is none if it wasn't given one.
pub inline fn Table.get(self, key: [u8]) -> Int? {
  claim never panics
  claim never allocates
  claim if result is some(value) { @values.has(value) or @default_value() == value }
  claim if @default_value() is not none { result is not none }
  claim result == (@value_for(keys.hash(key, @seed)) else @default_value())

  hash = keys.hash(key, @seed)
  code = match @body {
    :row(row) => row.code_of(hash)
    :staged(_, staged) => staged.rank_of(hash) else return @default_value()
  }

  @values.get(code) else @default_value()
}

pub fn Table.kind(self) -> Kind {
  match @body {
    :row(_) => :plain
    :staged(kind, _) => kind
  }
}

// Returns none if the table was built without a default.
pub fn Table.default_value(self) -> Int? { @default?.value }

// The number of bytes that `to_bytes` returns. The table takes about as much memory, except that
// one that was loaded holds its list of values twice.
pub fn Table.byte_size(self) -> Int {
  size_with(@values.size, @body.byte_size(), @default is not none)
}

// The size of the whole saved table, with its header and its list of values, divided among its
// keys. It's infinite for a table of no keys.
pub fn Table.bits_per_key(self) -> F64 { 8.0 * F64(@byte_size()) / F64(@key_count) }

// Estimates the chance, from 0 to 1, that `get` gives an unknown key a value other than the
// default. It doesn't hold for keys that were chosen by someone who has the table or knows its
// seed.
pub fn Table.false_accept_chance(self) -> F64 {
  // A stranger either has the same 64-bit hash as a known key, or gets a random code.
  same_hash = F64(@key_count - (@default?.key_count else 0)) / 2.0.powi(64)
  gets_other_value = @chance_of_other_values()
  gets_other_value + (1.0 - gets_other_value) * same_hash
}
