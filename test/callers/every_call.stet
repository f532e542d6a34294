// Makes every call that README.md lists. What it builds is only known as it runs, so its release
// has to cover both kinds, with and without a default, and any seeds and fingerprint bits.

import keyless { Entry, Kind, Table }

fn main() {
  var entries = [Entry { key: "heron", value: 1 }, Entry { key: "otter", value: 2 }]
  entries.sort_by(entry => entry.key)

  seeds = List.filled_by(8, _ => Random.bytes(8).load_le64(0))
  bits = Random.below(33)
  kind = Kind.all[Random.below(Kind.all.size)]
  default: Int? = if Random.below(2) == 0 { none } else { 0 }

  told = keyless.saved_size([1, 1], bits, kind, default_count: default.map(_ => 0))
  built = keyless.build(entries, seeds, bits, kind, default)
  loaded = Table.from_bytes(built.to_bytes())

  Console.print("{loaded.key_count} keys, {loaded.kind()}, {bits} bits, seed {loaded.seed}")
  Console.print("{loaded.bits_per_key()} bits per key, chance {loaded.false_accept_chance()}")

  if loaded.byte_size() != told { panic("another size was told") }
  if loaded.default_value() != default { panic("the table has another default") }
  if loaded.get("otter") != 2 { panic("a key didn't return its value") }
}
