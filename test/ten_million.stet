// Builds, saves, loads and reads a table of the size that the spec speaks of, and prints the times.

import keyless { Entry, Table }

const key_count = 10_000_000
const categories = 16

// The names share one Text, each padded to the same size, so that they take little memory.
const name_size = 24

fn numbered_names(prefix: Str) -> Text {
  var names = ""
  for i in 0..key_count { names.add("{prefix}-{i}.example".pad_end(name_size)) }
  names
}

fn name_at(names: Str, i: Int) -> [u8] { names.bytes[i * name_size..(i + 1) * name_size] }

fn main() {
  names = numbered_names("known")
  strangers = numbered_names("other")
  entries = List.filled_by(key_count, i => Entry { key: name_at(names, i), value: i % categories })
  for (fingerprint_bits, max_bits_per_key) in [(0, 4.5), (8, 13.5)] {
    var start = Clock.monotonic()
    built =
      keyless.build(entries, seeds: [1, 2, 3, 4, 5, 6, 7, 8], fingerprint_bits: fingerprint_bits)
    build_time = Clock.monotonic() - start
    loaded = Table.from_bytes(built.to_bytes())

    start = Clock.monotonic()
    wrong = entries.count(entry => loaded.get(entry.key) != entry.value)
    lookup_time = Clock.monotonic() - start

    var accepted = 0
    for i in 0..key_count {
      accepted += Int(loaded.get(name_at(strangers, i)) is not none)
    }

    expected = loaded.false_accept_chance() * F64(key_count)

    Console.print("with {fingerprint_bits} fingerprint bits:")
    Console.print(
      "  {loaded.byte_size().with_commas()} bytes, {loaded.bits_per_key().to_fixed(2)} bits per key"
    )
    Console.print("  built in {build_time}, and every key looked up in {lookup_time}")
    Console.print("  {accepted} strangers accepted, and {expected.to_fixed(0)} expected")

    if wrong > 0 { panic("{wrong} keys didn't return their values") }
    if loaded.bits_per_key() > max_bits_per_key { panic("the table is too large") }
    if (F64(accepted) - expected).abs() > 4.0 * expected.sqrt() { panic("the estimate is wrong") }
  }
}
