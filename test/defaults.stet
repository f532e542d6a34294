// Builds, saves, loads and reads tables of ten million names, of which nine million have the
// default, and prints the sizes and times.

import keyless { Entry, Kind, Table }
import random

const default_count = 9_000_000
const other_counts: List<Int> = [600_000, 200_000, 100_000, 100_000]
const stranger_count = 2_000_000

// The names share one list, and all have the same size, so that they take little memory.
const name_size = 24

fn name_at(names: [u8], i: Int) -> [u8] { names[i * name_size..(i + 1) * name_size] }

fn main() {
  var values = List.filled(default_count, 0), rng = random.new(1)
  for position, count in other_counts { values.grow_by(count, position + 1) }
  rng.shuffle(edit values)

  name_count = values.size + stranger_count
  var names = List.filled(name_count * name_size, u8('.'))
  for i in 0..name_count { names.store_le64(i * name_size, u64(i)) }
  entries = List.filled_by(values.size, i => Entry { key: name_at(names, i), value: values[i] })

  for kind in Kind.all {
    var start = Clock.monotonic()
    built = keyless.build(entries, [1, 2, 3, 4, 5, 6, 7, 8], 8, kind, default: 0)
    build_time = Clock.monotonic() - start
    saved = built.to_bytes()
    size = saved.size
    loaded = Table.from_bytes(saved)

    start = Clock.monotonic()
    wrong = entries.count(entry => loaded.get(entry.key) != entry.value)
    lookup_time = Clock.monotonic() - start

    var accepted = 0
    for i in entries.size..name_count { accepted += Int(loaded.get(name_at(names, i)) != 0) }
    chance = loaded.false_accept_chance()
    expected = chance * F64(stranger_count)

    Console.print("{loaded.kind()}, {size.with_commas()} bytes")
    Console.print("  built in {build_time}, and every key looked up in {lookup_time}")
    Console.print("  {accepted} strangers got another value, and {expected.to_fixed(0)} expected")

    if wrong > 0 { panic("{wrong} keys didn't return their values") }
    if size != keyless.saved_size(other_counts, 8, kind, default_count) {
      panic("another size was told")
    }

    if size > keyless.saved_size(other_counts, 8, kind) * 101 / 100 {
      panic("the table is too large")
    }

    if chance > 0.004 { panic("the fingerprints let in too many") }
    if (F64(accepted) - expected).abs() > 4.0 * (expected * (1.0 - chance)).sqrt() {
      panic("the estimate is wrong")
    }
  }
}
