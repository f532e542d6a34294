import ./plain

const some_seeds: List<u64> = [1, 2, 3, 4, 5, 6, 7, 8]

fn numbered(prefix: Str, count: Size) -> List<Text> { List.filled_by(count, i => "{prefix} {i}") }

// The values go round 0, 1, … value_count - 1.
fn entries_of(names: [Text], value_count: Int) -> List<Entry> {
  List.filled_by(names.size, i => Entry { key: names[i], value: i % value_count })
}

test "each key returns its own value" {
  entries = [
    Entry { key: "heron", value: 404 },
    Entry { key: "Heron", value: -1 },
    Entry { key: "heron\0", value: Int.max_value() },
    Entry { key: "", value: Int.min_value() },
    Entry { key: "\0", value: 0 },
    Entry { key: "żuraw", value: 404 },
  ]

  built = build(entries, some_seeds)
  expect built.key_count == 6
  for entry in entries { expect built.get(entry.key) == entry.value }
}

test "it answers like a Map" (model: Map<List<u8>, Int>) {
  var entries = List<Entry>()
  for key, value in model { entries.push(Entry { key, value }) }
  built = build(entries, some_seeds)
  for key, value in model { expect built.get(key) == value }
}

test "each key returns its value in both layouts, and where a code needs one more bit" {
  names = numbered("name", each(1, 300, 19_999, 20_000))
  value_count = each(1, 2, 3, 256, 257, 20_000)
  built = build(entries_of(names, value_count), some_seeds)
  for i, name in names { expect built.get(name) == i % value_count }
}

test "a table of no keys accepts nothing" (key: List<u8>) {
  expect build([], some_seeds).get(key) is none
}

fn stalls(names: [Text], seed: u64) -> Bool {
  layout = Layout.for_keys(names.size)
  not plain.can_peel(names.map(name => layout.cells_of(hash_key(name, seed))))
}

test "it uses the first seed that doesn't stall, and fails if they all do" {
  names = numbered("name", 30)
  entries = entries_of(names, 5)
  seeds = List.filled_by(200, i => u64(i))
  bad = seeds.filter(seed => stalls(names, seed))
  good = seeds.filter(seed => not bad.has(seed))
  expect bad.size >= 2

  expect build(entries, bad) fails :every_seed_stalled
  for i, seed in good {
    built = build(entries, bad + good[i..])
    expect built.seed == seed
    for entry in entries { expect built.get(entry.key) == entry.value }
  }
}

test "it needs a seed" {
  expect build([Entry { key: "heron", value: 1 }], []) fails :no_seeds
}
