# keyless
A compact frozen table that returns a small value for each known key, without keeping the keys. Ten million names in 16 categories take 5.6 MB, however long the names are. If a few values are common, a weighted table takes far less. Optional fingerprints reject most unknown keys, or give them a default value.

Add it to a Stet project with `stet add PATH/TO/keyless local/keyless`.

```stet
import local/keyless { Entry, Table }

fn main() {
  entries = [Entry { key: "heron", value: 1 }, Entry { key: "otter", value: 2 }]

  // If other people choose the keys, use random seeds. See "Choosing seeds" below.
  built = keyless.build(entries, seeds: [1, 2, 3, 4, 5, 6, 7, 8], fingerprint_bits: 8)
  saved = built.to_bytes()

  // A device only needs the saved bytes.
  animals = Table.from_bytes(saved)
  for name in ["otter", "teapot"] {
    answer = if animals.get(name) is some(value) { "{value}" } else { "unknown" }
    Console.print("{name}: {answer}")
  }
}
```

That prints `otter: 2` and `teapot: unknown`. demo/main.stet is a longer example. Your first `stet release` takes about a minute, since it proves some of the package's claims again.

| Call | What it does |
|-|-|
| `build(entries, seeds, fingerprint_bits = none, kind = :plain, default = none)` | Builds a `:plain` or `:weighted` table with the first seed that doesn't stall. A key is any text or bytes, and a value is any Int. |
| `saved_size(counts, fingerprint_bits = none, kind = :plain, default_count = none)` | The exact `byte_size` that a table would have, from the number of distinct keys for each value. Their order doesn't matter, and zeros are ignored. A default's keys go in `default_count`, and not in `counts`. |
| `table.get(key)` | Returns a known key's value. For an unknown key, it returns one of the table's values, or else the default, or none if there's no default. |
| `table.default_value()` | The default, or none if the table has none. |
| `table.bits_per_key()`, `table.byte_size()` | The size of the whole saved table. It takes about as much memory, and 8 bytes more for each distinct value if it was loaded. |
| `table.false_accept_chance()` | The estimated chance that an unknown key gets a value other than the default. |
| `table.key_count`, `table.seed` | The number of distinct keys, including those that have the default, and the seed that was used. |
| `table.kind()` | Whether it's `:plain` or `:weighted`. All the other calls work alike for both. |
| `table.to_bytes()`, `Table.from_bytes(bytes)` | Save and load it, with a checksum. The format is at the top of saving.stet. |

In both `build` and `saved_size`, leaving out `fingerprint_bits` means 8 if there's a default, and 0 if there isn't.

`build` fails with `:conflict` if a key has two different values, and says which two entries those are. It fails with `:every_seed_stalled` if no seed works. It also refuses an empty list of seeds, and more than 2^31 entries. `saved_size` fails with `:negative_count`, or with `:too_many_keys` if the counts add up to more than 2^31.

## Choosing a kind
In a plain table every key costs the same. In a weighted one, a value that more keys have costs fewer bits for each.

```stet
counts = [9_000_000, 600_000, 200_000, 100_000, 100_000]
size = keyless.saved_size(counts, kind: :weighted)  // 954,818 bytes
built = keyless.build(entries, seeds, kind: :weighted)
```

**Choose weighted if room is short and some values are much commoner than others.** It's never larger, since you get the plain table if weighting would save nothing. In a large table, the cells take about 1.15 to 1.25 times the information that the values carry, plus the fingerprints.

**Choose plain** if `saved_size` shows little gain, if there are many values and lookups have to be fast, or if a device has a release from before weighted tables. That refuses one with `:unknown_version(2)`.

| Keys for each value | Fingerprint bits | Kind | Bytes | Build | Lookup |
|-|-|-|-|-|-|
| 9,000,000, 600,000, 200,000, 100,000, 100,000 | 0 | plain | 4,188,794 | 5.1 s | 70 ns |
| | | weighted | 954,818 | 3.2 s | 60 ns |
| The same | 8 | plain | 15,358,712 | 7.8 s | 220 ns |
| | | weighted | 12,124,751 | 9.3 s | 390 ns |
| 9,900,000, 100,000 | 0 | plain | 1,396,290 | 4.5 s | 35 ns |
| | | weighted | 125,329 | 2.6 s | 50 ns |
| 200,000 / i, for i from 1 to 200 | 0 | plain | 1,334,872 | 0.3 s | 55 ns |
| | | weighted | 1,012,304 | 1.7 s | 220 ns |

The times are the middle of three runs on one core of a busy server, where they varied by up to a factor of two. A lookup is the average over all the keys. In a weighted table a rare value takes longer than a common one, because its key goes through more rows of cells.

**The kind changes what strangers get.** Without a default, they get nothing or one of the table's values, but:
- A plain table gives each value equally often. If the number of values isn't a power of two, it rejects some strangers even without fingerprints. In the first row above, it rejects 3 in 8.
- A weighted table only rejects by fingerprints, so without them **every stranger gets a value.** That's usually a common one. In the first row, 94% get the commonest.

## Giving a default
A table with a default returns it wherever it would have returned none, so it answers every lookup. The default is any Int, and no entry needs to have it. With `f` fingerprint bits, at most about one stranger in 2^f gets anything else.

**If you give a default and don't say how many fingerprint bits you want, you get 8,** so all but about one stranger in 256 get the default. That goes for both kinds, and for `saved_size` when it's given a `default_count`. If you give a number, even 0, it takes the place of the 8. **With 0 bits, it may be that no stranger gets the default.**

```stet
allowed = 0
built = keyless.build(entries, seeds, fingerprint_bits: 8, kind: :weighted, default: allowed)

// Give a `default_count` of 0 if no entry has the default.
others = [600_000, 200_000, 100_000, 100_000]
size = keyless.saved_size(others, 8, :weighted, default_count: 9_000_000)  // 1,374,570 bytes
```

These are the bytes for those ten million names, of which nine million have the default:

| Fingerprint bits | Kind | No default | With the default | The other million alone |
|-|-|-|-|-|
| 8 | plain | 15,358,712 | 1,430,098 | 1,420,008 |
| | weighted | 12,124,751 | 1,374,570 | 1,364,510 |
| 0 | plain | 4,188,794 | 1,010,358 | 284,055 |
| | weighted | 954,818 | 954,830 | 228,542 |

With the default and 8 bits, either kind took about 2 seconds to build, and 45 ns for a lookup.

**Go on listing the names that have the default.** A name that you list always gets its own value, but one that you don't is a stranger, and 35,000 of those nine million would get another value. The builder leaves out the ones that the fingerprints turn away, and keeps about a bit for each of the rest. That takes more room if there are few fingerprint bits, or very many such names for each of the others. Then it uses more bits than you asked for if that's smaller, or keeps all the names, so a default never adds more than 12 bytes to a table with the same number of fingerprint bits.

A release from before defaults refuses such a table with `:unknown_version(3)` or `:unknown_version(4)`.

## Choosing seeds
Up to a billion keys, fewer than one seed in ten stalls, so eight different ones are plenty. Near the limit of 2^31 it's about one in eight, because two keys may share a 64-bit hash. A table that's weighted, or leaves out its default's keys, is peeled in stages, and each stage gets four tries with a seed, so its seeds hardly ever stall unless two keys do share a hash.

Fixed seeds give the same table from the same entries **in the same order.** In another order, the keys have the same values and the table has the same size, but most of its saved bytes may differ. So if you compare saved tables to see whether anything has changed, sort the entries first, which ensures the same order:

```stet
entries.sort_by(entry => entry.key)  // `entries` has to be a `var`.
built = keyless.build(entries, seeds)
```

**If other people choose the keys that you build with or look up, use seeds that they can't guess:**

```stet
seeds = List.filled_by(8, _ => Random.bytes(8).load_le64(0))
```

Someone who knows your seeds can do two things, even without the table. Neither makes a known key return a wrong value.
- They can make `build` fail, by adding two keys for each seed that point to the same three cells. For a table of stages, they can add more keys with a common value, or the default, than it has room to tell from the others.
- They can pick unknown keys that are accepted far more often than the estimate says. With 1,000 keys and 16 fingerprint bits, it was 1 in 100, and not 1 in 65,536.

**Tables with the same seed tend to accept the same strangers, so their chances can't be multiplied.** A plain table of 400,000 names with 8 bits accepted 1,183 of 500,000 strangers. After one name was changed, 690 of those got in again with the same seeds, and 2 with others. Use new seeds for each table where that matters, as when a stranger has to get past two tables, or shouldn't get in again after a rebuild. New seeds change the saved bytes, even if the entries are the same.

## Choosing fingerprint bits
**Without fingerprints, most or all unknown keys get a value.** With `f` bits, from 0 to 32, at most about one in 2^f does. That doesn't hold against someone who has the table or knows its seed, since they can search for keys that it accepts.

In a plain table, a cell has enough bits to number the distinct values, plus the fingerprint bits. There are about 1.3 cells for each key at a thousand keys, 1.18 at 100,000 and 1.12 at ten million. In either kind, each distinct value also takes 8 bytes, and each fingerprint bit costs the same.

| Ten million keys, 16 values, plain | Size | Bits per key | Unknown keys accepted |
|-|-|-|-|
| No fingerprints | 5.6 MB | 4.47 | all |
| 8 fingerprint bits | 16.8 MB | 13.40 | 1 in 256 |

On one core of a server, each of those took 2 to 7 seconds to build, depending on the machine. A lookup took 25 to 120 ns, depending on how much of the table was in the cache.

## Memory for building
These are the peaks for ten million keys, in bytes for each key, beyond the entries and their keys:

| Build | Values | Fingerprint bits | Bytes for each key |
|-|-|-|-|
| Plain | 16, equally common | 0 | 52 |
| | | 8 | 53 |
| Weighted | 5, split 90/6/2/1/1 percent | 8 | 65 |
| Either kind, with a default that 90% of the keys have | The same | 8 | 29 |
| Either kind, with a default that 1% have | The same | 8 | 65 |

A default that no entry has takes no more than the same bits without it. With 32 bits in place of 8, add about 4 bytes for each key. Very many distinct values take more too: with one for each key and 8 bits, it was 64 bytes plain and 84 weighted. The figures are for `stet build` or a release, and under `stet run` a build took up to 8 bytes more.

## What's proved and what's tested
**Proved of `build`,** for any entries and seeds, for both kinds, and with or without a default:
- Every key that you gave returns exactly its own value. That follows from the proof of peeling. `build` still looks up every entry before it returns, in case of a fault in the machine.
- It never panics or hangs. It refuses an empty list of seeds, and more than 2^31 entries.
- Otherwise, it reports a conflict exactly when a key has two values. It names the earliest entry that contradicts another, and that key's first entry.
- If there's no conflict, it uses the first seed that doesn't stall, and fails with `:every_seed_stalled` exactly when they all do.
- In a plain build without a default, a seed only stalls if no order of peeling could finish.
- `key_count` is the number of distinct keys. Without a default, a plain table's size depends only on that, the number of distinct values and the fingerprint bits.
- The saved size is exactly what `saved_size` tells for the number of distinct keys that each value has, also if you leave out the bits in both calls. A weighted table is never larger than the plain one with the same entries, fingerprint bits and default, whichever seeds they have.
- The table only ever returns its default or values that were in your entries.
- It has the default that you gave, or none if you gave none. With one, it answers every lookup.

**Proved of `saved_size`:** it never panics or hangs, and it fails exactly when a count is negative or the total is above 2^31. The counts' order and any zeros make no difference, and it never tells a larger size for weighted than for plain. If you leave out the bits, it tells the size for 8 with a default, and for 0 without. For the same number of bits, a default adds at most 12 bytes, compared with counting its keys as those of an ordinary value. The size may still be far more than for the other keys alone.

**Proved of a table** of either kind:
- If it's saved and loaded, it's the same table, with the same answer for every key.
- If its saved bytes are cut short, have more after them, or have any one byte changed, they're refused. `from_bytes` only accepts bytes that have a possible header, the size that it calls for and the right checksum.
- `get` never panics or allocates, `to_bytes` never panics, and no bytes can make `from_bytes` panic or hang.
- `byte_size` is exactly the size of what `to_bytes` returns.

**Where the proofs stop.** They don't cover running out of memory, and they take the standard library's claims about its sort, Map, SipHash and CRC-32 as given. They're about one release, and not about tables that an earlier one saved.

They don't promise that a build succeeds. They'd still hold if the hashing made nearly every seed stall, or if a build that's weighted or has a default gave up on a seed that could have worked. Nor do they say how many unknown keys are rejected or get the default.

Damage to several bytes is left to the checksum, which misses about one accident in four billion, and doesn't stop a forgery. A forged table can give any answers and report any `key_count`, so only load bytes from a source that you trust.

**Only tested.**
- That few seeds stall, which is counted for up to a million keys in plain tables, 131,071 in weighted ones and 100,000 with a default, and that a table has few spare cells.
- How much room weighting saves, and how fast it is. The proofs would still hold if it saved none.
- That you get the very same table as from a plain build if weighting would save nothing, and that `kind` says which you got.
- How much room a default saves, and that with `f` fingerprint bits at most about one stranger in 2^f gets anything else. Without fingerprints, it may be that no stranger gets the default.
- That leaving out the bits gives the very same table as asking for 8 with a default, or 0 without. The proofs cover its size.
- That a build without a default gives the same bytes as earlier releases did, for one table of each kind.
- That sorted entries give the same bytes, whatever order they were in.
- That tables with different seeds accept different strangers.
- How much memory building takes.
- That a program that uses the package can be released. test/release_*.sh each release one in a new project, with no cache: the first example above, one with a weighted table and a default, and one that makes every call.
- That every byte of a long key counts.
- That `bits_per_key` divides the size by the keys, and that unknown keys are accepted as often as the estimate says.
- That tables saved in version 1 of the format keep their answers. The tests have two such tables, of 3 keys and 20,000, and compare the package with a separate reader of the format. They compare the choice of cells in layouts of up to 2^32 cells. Version 2 has one such table, and a separate reader too. Version 4 has one of each kind, and version 3 is compared with version 1.
- That `from_bytes` takes no memory for a second copy of the cells, and only 8 bytes for each distinct value and up to 32 for each stage. If you use the list of bytes again afterward, Stet copies it for you first.

test/ten_million.stet, test/weighted.stet and test/defaults.stet run the package at full size, and test/stalls.stet counts stalls in large tables. test/memory.sh measures the memory for building.
