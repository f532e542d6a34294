# keyless
A compact frozen table that returns a small value for each known key, without keeping the keys. Ten million names in 16 categories take 5.6 MB, however long the names are. Optional fingerprints reject most unknown keys.

Add it to a Stet project with `stet add PATH/TO/keyless local/keyless`.

```stet
import local/keyless { Entry, Table }

fn main() {
  entries = [Entry { key: "heron", value: 1 }, Entry { key: "otter", value: 2 }]
  built = keyless.build(entries, seeds: [1, 2, 3, 4, 5, 6, 7, 8], fingerprint_bits: 8)
  saved = built.to_bytes()

  // A device only needs the saved bytes.
  animals = Table.from_bytes(saved)
  for name in ["otter", "teapot"] {
    answer = if animals.get(name) is some(value) { "{value}" } else { "unknown" }
    Console.print("{name}: {answer}")
  }
}
```

That prints `otter: 2` and `teapot: unknown`. demo/main.stet is a longer example.

| Call | What it does |
|-|-|
| `build(entries, seeds, fingerprint_bits = 0)` | Builds a table with the first seed for which peeling doesn't stall. A key is any text or bytes, and a value is any Int. |
| `table.get(key)` | Returns a known key's value. For an unknown key, it returns none or one of the table's values. |
| `table.bits_per_key()`, `table.byte_size()` | The size of the whole saved table, which is also about what it takes in memory. |
| `table.false_accept_chance()` | The estimated chance that an unknown key gets a value. |
| `table.key_count`, `table.seed` | The number of distinct keys, and the seed that was used. |
| `table.to_bytes()`, `Table.from_bytes(bytes)` | Save and load it, with a checksum. The format is at the top of saving.stet. |

`build` fails with `:conflict` if a key has two different values, and says which two entries those are. It fails with `:every_seed_stalled` if no seed works. Fewer than one seed in ten stalls, so eight different ones are plenty. It also refuses an empty list of seeds, and more than 2^31 entries.

## Choosing fingerprint bits
**Without fingerprints, most or all unknown keys get a value.** With `f` bits, from 0 to 32, at most about one in 2^f does. That doesn't hold against someone who has the table, since they can search for a key that it accepts.

A cell has enough bits to number the distinct values, plus the fingerprint bits. There are about 1.3 cells for each key at a thousand keys, 1.18 at 100,000 and 1.12 at ten million. Each distinct value also takes 8 bytes.

| Ten million keys, 16 values | Size | Bits per key | Unknown keys accepted |
|-|-|-|-|
| No fingerprints | 5.6 MB | 4.47 | all |
| 8 fingerprint bits | 16.8 MB | 13.40 | 1 in 256 |

On one core of a server, each of those took about 2 seconds to build, and 50 bytes of memory for each key beyond the entries themselves. A lookup took 25 to 120 ns, depending on how much of the table was in the cache.

## What's proved, checked and tested
**Checked on every build.** Before `build` returns a table, it looks up every entry in it, and panics if one is wrong. From that check, it's proved that every key of a returned table gives exactly its own value, and that no table is returned if a key has two values. Peeling itself isn't proved.

**Proved.**
- When `build` reports a conflict, the two entries really have the same key and different values.
- A built table's seed is one of yours, and it only ever returns values that were in your entries.
- A key's three cells are different cells, and all are inside the table.
- No key can make `get` panic, and no bytes can make `from_bytes` panic or hang.
- `byte_size` is exactly the size of what `to_bytes` returns.

**Only tested.**
- That builds succeed, that a seed is only passed over if plain peeling stalls on it too, and that few seeds stall.
- That a key with two values is reported as a conflict, and that a repeated entry counts once.
- That `bits_per_key` is right, and that unknown keys are accepted as often as the estimate says.
- That a saved table loads unchanged, and that a damaged one is refused.

test/ten_million.stet runs the package at full size. The refusal of more than 2^31 entries isn't tested.
