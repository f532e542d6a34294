// Asks for a size, and then builds, saves, loads and reads a weighted table with a default.

import keyless { Entry, Table }

fn main() {
  told = keyless.saved_size([990, 10], 8, :weighted, default_count: 9000)

  names = List.filled_by(10_000, i => "host{i}.example.com")
  values = List.filled(9000, 0) + List.filled(990, 1) + List.filled(10, 2)
  entries = List.filled_by(names.size, i => Entry { key: names[i], value: values[i] })
  built = keyless.build(entries, [1, 2, 3, 4, 5, 6, 7, 8], 8, :weighted, default: 0)
  loaded = Table.from_bytes(built.to_bytes())

  if loaded.kind() != :weighted { panic("the table isn't weighted") }
  if loaded.byte_size() != told { panic("another size was told") }
  if loaded.get("host9999.example.com") != 2 { panic("a key didn't return its value") }
}
