import ./slow_models

const names: List<Text> = ["", "a", "b", "ab", "ba", "abc"]

type Name = Int where 0 <= it < 6

fn conflict_in(entries: [Entry], step: u64) -> Conflict? {
  _ = without_repeats(entries, key => u64(key.size) * step) catch found { return found }
  none
}

// Real hashes almost never collide, so these are made to: by a key's size, or for every key.
test "repeats and conflicts are found, even among keys that share a hash" (
  rows: List<(Name, Bool)>,
) {
  entries = rows.map(((name, flag)) => Entry { key: names[name], value: Int(flag) })
  step = each(u64(0), 1, 1 << 62)
  for size in 0..=entries.size {
    given = entries[..size]
    expect conflict_in(given, step) == slow_models.first_conflict(given)
    if slow_models.first_conflict(given) is none {
      hashed = without_repeats(given, key => u64(key.size) * step)
      kept = hashed.map(item => rows[item.position].0)
      expect kept.sorted() == Set.of(rows[..size].map(row => row.0)).keys().sorted()
      expect hashed.map(item => item.hash)
        == kept.map(name => u64(names[name].size) * step).sorted()
    }
  }
}
