// Builds, saves, loads and reads a table at full size for the scripts in test/, and prints the
// sizes and times.

import keyless { Entry, FingerprintBits, Kind, Table }
import random

// The value that has the first of a trial's counts.
pub const first_value = 0

// The names share one list, and all have the same size, so that they take little memory.
const name_size = 24

type Names { bytes: List<u8> }

// The names with the numbers from `first` on.
fn Names.new(first: Size, count: Size) -> Names {
  var bytes = List.filled(count * name_size, u8('.'))
  for i in 0..count { bytes.store_le64(i * name_size, u64(first + i)) }
  Names { bytes }
}

fn Names.at(self, i: Size) -> [u8] { @bytes[i * name_size..(i + 1) * name_size] }

// The values are shuffled, so that the processor can't guess where the next lookup will end.
fn entries_with(names: Names, counts: [Int]) -> List<Entry> {
  var values = List<Int>(), rng = random.new(1)
  for position, count in counts { values.grow_by(count, first_value + 7 * position) }
  rng.shuffle(edit values)
  List.filled_by(values.size, i => Entry { key: names.at(i), value: values[i] })
}

pub data Trial { loaded: Table, saved_size: Size, build_time: Duration, lookup_time: Duration }

// `counts` has the number of keys for each value. It panics unless every key returns its value.
pub fn Trial.run(counts: [Int], bits: FingerprintBits, kind: Kind, default: Int? = none) -> Trial {
  names = Names(0, counts.sum())
  entries = entries_with(names, counts)

  var start = Clock.monotonic()
  built = keyless.build(entries, [1, 2, 3, 4, 5, 6, 7, 8], bits, kind, default)
  build_time = Clock.monotonic() - start

  saved = built.to_bytes()
  saved_size = saved.size
  loaded = Table.from_bytes(saved)

  start = Clock.monotonic()
  wrong = entries.count(entry => loaded.get(entry.key) != entry.value)
  lookup_time = Clock.monotonic() - start

  Console.print("{entries.size.with_commas()} keys, {counts.size} values, {bits} fingerprint bits:")
  Console.print(
    "  {loaded.kind()}, {saved_size.with_commas()} bytes, {loaded.bits_per_key().to_fixed(2)} bits per key"
  )
  Console.print("  built in {build_time}, and every key looked up in {lookup_time}")

  if wrong > 0 { panic("{wrong} keys didn't return their values") }
  Trial { loaded, saved_size, build_time, lookup_time }
}

// Panics unless the strangers that get a value other than the default are within four standard
// deviations of the table's estimate.
pub fn Trial.check_strangers(self, count: Size) {
  strangers = Names(@loaded.key_count, count)
  var accepted = 0
  for i in 0..count {
    accepted += Int(@loaded.get(strangers.at(i)) != @loaded.default_value())
  }

  chance = @loaded.false_accept_chance()
  expected = chance * F64(count)
  Console.print("  {accepted} strangers accepted, and {expected.to_fixed(0)} expected")
  if (F64(accepted) - expected).abs() > 4.0 * (expected * (1.0 - chance)).sqrt() {
    panic("the estimate is wrong")
  }
}
