// Builds, saves, loads and reads weighted tables at the sizes that NOTES.md sets limits for, and
// prints the times.

import keyless { Entry, FingerprintBits, Kind, Table }
import random

const five_categories: List<Int> = [9_000_000, 600_000, 200_000, 100_000, 100_000]

// The names share one list, and all have the same size, so that they take little memory.
const name_size = 24

fn numbered_names(count: Size) -> List<u8> {
  var names = List.filled(count * name_size, u8('.'))
  for i in 0..count { names.store_le64(i * name_size, u64(i)) }
  names
}

fn name_at(names: [u8], i: Int) -> [u8] { names[i * name_size..(i + 1) * name_size] }

// The values are shuffled, so that the processor can't guess where the next lookup will end.
fn entries_with(names: [u8], counts: [Int]) -> List<Entry> {
  var values = List<Int>(), rng = random.new(1)
  for position, count in counts { values.grow_by(count, 7 * position) }
  rng.shuffle(edit values)
  List.filled_by(values.size, i => Entry { key: name_at(names, i), value: values[i] })
}

data Trial { loaded: Table, build_time: Duration, lookup_time: Duration }

fn run_trial(
  names: [u8],
  counts: [Int],
  bits: FingerprintBits,
  kind: Kind,
  max_size: Int,
) -> Trial {
  entries = entries_with(names, counts)
  var start = Clock.monotonic()
  built = keyless.build(entries, [1, 2, 3, 4, 5, 6, 7, 8], bits, kind)
  build_time = Clock.monotonic() - start
  saved = built.to_bytes()
  size = saved.size
  loaded = Table.from_bytes(saved)

  start = Clock.monotonic()
  wrong = entries.count(entry => loaded.get(entry.key) != entry.value)
  lookup_time = Clock.monotonic() - start

  Console.print("{entries.size.with_commas()} keys, {counts.size} values, {bits} fingerprint bits:")
  Console.print("  {loaded.kind()}, {size.with_commas()} bytes")
  Console.print("  built in {build_time}, and every key looked up in {lookup_time}")

  if wrong > 0 { panic("{wrong} keys didn't return their values") }
  if size > max_size { panic("the table is too large") }
  if size != keyless.saved_size(counts, bits, kind) { panic("another size was told") }
  Trial { loaded, build_time, lookup_time }
}

fn check_strangers(loaded: Table, strangers: [u8]) {
  count = strangers.size / name_size
  var accepted = 0
  for i in 0..count {
    accepted += Int(loaded.get(name_at(strangers, i)) is not none)
  }

  chance = loaded.false_accept_chance()
  expected = chance * F64(count)
  Console.print("  {accepted} strangers accepted, and {expected.to_fixed(0)} expected")
  if chance > 0.004 { panic("the fingerprints let in too many") }
  if (F64(accepted) - expected).abs() > 4.0 * (expected * (1.0 - chance)).sqrt() {
    panic("the estimate is wrong")
  }
}

fn is_fast_enough(names: [u8]) -> Bool {
  plain = run_trial(names, five_categories, 0, :plain, 4_188_794)
  weighted = run_trial(names, five_categories, 0, :weighted, 1_100_000)
  if weighted.loaded.kind() != :weighted { panic("the table doesn't say that it's weighted") }
  weighted.build_time <= plain.build_time * 3 and weighted.lookup_time <= plain.lookup_time * 3
}

fn main() {
  names = numbered_names(12_000_000)

  // A busy machine can slow either kind, so the comparison gets three tries.
  if not (is_fast_enough(names) or is_fast_enough(names) or is_fast_enough(names)) {
    panic("the weighted table takes over three times as long as the plain one")
  }

  fingerprinted = run_trial(names, five_categories, 8, :weighted, 12_400_000)
  check_strangers(fingerprinted.loaded, names[10_000_000 * name_size..])

  _ = run_trial(names, [9_900_000, 100_000], 0, :weighted, 160_000)
  _ = run_trial(names, List.filled_by(200, i => 200_000 / (i + 1)), 0, :weighted, 1_100_000)
  _ = run_trial(names, [999_999, 1], 0, :weighted, 1000)
  _ = run_trial(names, List.filled(16, 62_500), 0, :weighted, 568_139)

  // Millions of values take 8 bytes each, in either kind of table.
  many = [2_000_000] + List.filled(2_000_000, 1)
  _ = run_trial(names, many, 0, :weighted, keyless.saved_size(many) - 1)
}
