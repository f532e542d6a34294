# keyless
A compact frozen table that returns a small value for each known key, without keeping the keys. Ten million names in 16 categories take 5.6 MB, however long the names are. Optional fingerprints reject most unknown keys.

Add it to a Stet project with `stet add PATH/TO/keyless local/keyless`.

```stet
import local/keyless { Entry, Table }

fn main() {
  entries = [Entry { key: "heron", value: 1 }, Entry { key: "otter", value: 2 }]

  // If other people choose the keys, use random seeds. See "Choosing seeds" below.
  built = keyless.build(entries, seeds: [1, 2, 3, 4, 5, 6, 7, 8], fingerprint_bits: 8)
  saved = built.to_bytes()

  // A device only needs the saved bytes.
  animals = Table.from_bytes(saved)
  for name in ["otter", "teapot"] {
    answer = if animals.get(name) is some(value) { "{value}" } else { "unknown" }
    Console.print("{name}: {answer}")
  }
}
```

That prints `otter: 2` and `teapot: unknown`. demo/main.stet is a longer example.

| Call | What it does |
|-|-|
| `build(entries, seeds, fingerprint_bits = 0)` | Builds a table with the first seed for which peeling doesn't stall. A key is any text or bytes, and a value is any Int. |
| `table.get(key)` | Returns a known key's value. For an unknown key, it returns none or one of the table's values. |
| `table.bits_per_key()`, `table.byte_size()` | The size of the whole saved table. It takes about as much memory, and 8 bytes more for each distinct value if it was loaded. |
| `table.false_accept_chance()` | The estimated chance that an unknown key gets a value. |
| `table.key_count`, `table.seed` | The number of distinct keys, and the seed that was used. |
| `table.to_bytes()`, `Table.from_bytes(bytes)` | Save and load it, with a checksum. The format is at the top of saving.stet. |

`build` fails with `:conflict` if a key has two different values, and says which two entries those are. It fails with `:every_seed_stalled` if no seed works. It also refuses an empty list of seeds, and more than 2^31 entries.

## Choosing seeds
Up to a billion keys, fewer than one seed in ten stalls, so eight different ones are plenty. Near the limit of 2^31 it's about one in eight, because two keys may share a 64-bit hash.

Fixed seeds give the same table from the same entries. **But if other people choose the keys that you build with or look up, use seeds that they can't guess:**

```stet
seeds = List.filled_by(8, _ => Random.bytes(8).load_le64(0))
```

Someone who knows your seeds can do two things, even without the table. Neither makes a known key return a wrong value.
- They can make `build` fail, by adding two keys for each seed that point to the same three cells.
- They can pick unknown keys that are accepted far more often than the estimate says. With 1,000 keys and 16 fingerprint bits, it was 1 in 100, and not 1 in 65,536.

## Choosing fingerprint bits
**Without fingerprints, most or all unknown keys get a value.** With `f` bits, from 0 to 32, at most about one in 2^f does. That doesn't hold against someone who has the table or knows its seed, since they can search for keys that it accepts.

A cell has enough bits to number the distinct values, plus the fingerprint bits. There are about 1.3 cells for each key at a thousand keys, 1.18 at 100,000 and 1.12 at ten million. Each distinct value also takes 8 bytes.

| Ten million keys, 16 values | Size | Bits per key | Unknown keys accepted |
|-|-|-|-|
| No fingerprints | 5.6 MB | 4.47 | all |
| 8 fingerprint bits | 16.8 MB | 13.40 | 1 in 256 |

On one core of a server, each of those took 2 to 7 seconds to build, depending on the machine, and 50 bytes of memory for each key beyond the entries themselves. A lookup took 25 to 120 ns, depending on how much of the table was in the cache.

## What's proved and what's tested
**Proved of `build`,** for any entries and seeds:
- Every key of the table returns exactly its own value. That follows from the proof of peeling. `build` still looks up every entry before it returns, in case of a fault in the machine.
- It never panics or hangs. It fails for an empty list of seeds, and otherwise for more than 2^31 entries, and the next two rules cover every other call.
- It reports a conflict exactly when a key has two values. It names the earliest entry that contradicts another, and that key's first entry.
- If there's no conflict, it uses the first seed that doesn't stall, and fails with `:every_seed_stalled` exactly when they all do. A seed stalls if there are some keys of which none has a cell that the others don't use, so that no order of peeling could finish.
- `key_count` is the number of distinct keys. The table's size depends only on that, the number of distinct values and the fingerprint bits.
- The table only ever returns values that were in your entries.

**Proved of a table:**
- If it's saved and loaded, it's the same table, with the same answer for every key.
- If its saved bytes are cut short, have more after them, or have any one byte changed, they're refused. `from_bytes` only accepts bytes that have a possible header, the size that it calls for and the right checksum.
- `get` never panics or allocates, `to_bytes` never panics, and no bytes can make `from_bytes` panic or hang.
- `byte_size` is exactly the size of what `to_bytes` returns.

**Where the proofs stop.** They don't cover running out of memory, and they take the standard library's claims about its sort, Map, SipHash and CRC-32 as given. They don't say that the hashing spreads keys well, so they'd still hold if nearly every seed stalled. They're about one release, and not about tables that an earlier one saved. Damage to several bytes is left to the checksum, which misses about one accident in four billion, and doesn't stop a forgery. A forged table can give any answers and report any `key_count`, so only load bytes from a source that you trust.

**Only tested.**
- That few seeds stall, which is counted for up to a million keys, and that a table has few spare cells.
- That every byte of a long key counts.
- That `bits_per_key` divides the size by the keys, and that unknown keys are accepted as often as the estimate says.
- That tables saved in version 1 of the format keep their answers. The tests have two such tables, of 3 keys and 20,000, and compare the package with a separate reader of the format. They compare the choice of cells in layouts of up to 2^32 cells.
- That `from_bytes` takes no memory for a second copy of the cells, and only 8 bytes for each distinct value. If you use the list of bytes again afterward, Stet copies it for you first.

test/ten_million.stet runs the package at full size, and test/stalls.stet counts stalls in large tables.
