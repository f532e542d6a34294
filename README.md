# keyless
This package builds a compact, read-only table that returns a small value for each known key, without keeping the keys. It suits a device that needs the category of ten million names and has no room for the names. With 16 categories that table takes 5.6 MB, however long the names are.

Since the keys are gone, a table can't be sure that a key is unknown. It may give an unknown key, called a *stranger*, one of its values. *Fingerprint bits* make that rare: each one halves the chance, and makes the table larger.

## Building, saving, loading and reading a table
Add the package to a Stet project with `stet add PATH/TO/keyless local/keyless`.

```stet
import local/keyless { Entry, Table }

fn main() {
  entries = [Entry { key: "heron", value: 1 }, Entry { key: "otter", value: 2 }]

  // If other people choose the keys, use random seeds. See "Choosing seeds" below.
  built = keyless.build(entries, seeds: [1, 2, 3, 4, 5, 6, 7, 8], fingerprint_bits: 8)
  saved = built.to_bytes()

  // A device only needs the saved bytes.
  animals = Table.from_bytes(saved)
  for name in ["otter", "teapot"] {
    answer = if animals.get(name) is some(value) { "{value}" } else { "unknown" }
    Console.print("{name}: {answer}")
  }
}
```

That prints `otter: 2` and `teapot: unknown`. demo/main.stet is a longer example. Your first `stet release` takes about a minute, since it proves some of the package's claims again.

A key is any text or bytes, and a value is any Int. The builder hashes the keys with a seed, and looks for a way to fit them all in. If it finds none, that seed has *stalled*, and it tries the next.

| Call | What it does |
|-|-|
| `build(entries, seeds, fingerprint_bits = none, kind = :plain, default = none)` | Builds a table with the first seed that doesn't stall. |
| `table.get(key)` | Returns a known key's value. A stranger gets none, the default or one of the table's values. |
| `table.to_bytes()`, `Table.from_bytes(bytes)` | Save and load a table, with a checksum. saving.stet describes the format. |
| `saved_size(counts, fingerprint_bits = none, kind = :plain, default_count = none)` | Tells the exact size beforehand, from the number of distinct keys for each value. A default's keys go in `default_count`, even if there are 0, and not in `counts`. |
| `table.byte_size()`, `table.bits_per_key()` | Give the size of the whole saved table. |
| `table.false_accept_chance()` | Estimates the chance that a stranger gets a value other than the default. |
| `table.key_count`, `table.seed`, `table.kind()`, `table.default_value()` | Give the number of distinct keys, the seed that was used, the kind and the default. |

`build` fails with `:conflict` if a key has two different values, and with `:every_seed_stalled` if no seed works. It also refuses an empty list of seeds, and more than 2^31 entries. `saved_size` fails with `:negative_count`, or with `:too_many_keys` if the total is above 2^31. `from_bytes` fails with `:not_a_table`, `:damaged` or `:unknown_version`. A release from before weighted tables or defaults refuses a table that uses them as an unknown version.

**Only load bytes from a source that you trust.** The checksum misses about one accident in four billion, and doesn't stop a forgery, which can give any answers and report any `key_count`.

## Choosing fingerprint bits
**Without fingerprints, most or all strangers get a value.** With `f` bits, from 0 to 32, at most about one in 2^f does. That doesn't hold against someone who has the table or knows its seed. If you leave out the number, in `build` or `saved_size`, it's 8 with a default and 0 without.

## Choosing a kind
In a `:plain` table every key costs the same, which is enough bits to number the values, plus the fingerprint bits, times an overhead. The overhead is about 1.3 at a thousand keys, 1.18 at 100,000 and 1.12 at ten million. In a large `:weighted` table commoner values cost less, so the keys take about 1.15 to 1.25 times the information in their values, plus the fingerprints. In either kind, each distinct value also takes 8 bytes.

**Choose weighted if room is short and some values are much commoner than others.** It's never larger, since you get the very same plain table if weighting would save nothing. Choose plain if `saved_size` shows little gain, if there are many values and lookups have to be fast, or if a device has a release from before weighted tables.

The kind changes what strangers get. A plain table gives each value equally often, and if the number of values isn't a power of two, it rejects some strangers even without fingerprints. With five values it rejects 3 in 8. A weighted table only rejects by fingerprints, so without them **every stranger gets a value,** usually a common one.

## Giving a default
A table that's built with `default: 0`, or any other Int, returns that wherever it would have returned none. No entry needs to have the default. With the usual 8 bits, all but about one stranger in 256 get it. **With 0 bits, it may be that no stranger gets the default.**

**Go on listing the keys that have the default,** since one that you leave out is a stranger, and may get another value. They take little room, unless there are few fingerprint bits or very many of them for each of the other keys. The builder may use more bits than you asked for if that makes the table smaller, and a default never adds more than 12 bytes to a table with the same number of bits.

## Choosing seeds
Eight different seeds are plenty. However many values there are, fewer than one seed in ten stalls up to a billion keys, and about one in eight near the limit of 2^31.

**If other people choose the keys that you build with or look up, use seeds that they can't guess,** such as `List.filled_by(8, _ => Random.bytes(8).load_le64(0))`. Someone who knows your seeds can't make a known key return a wrong value, but they can add keys that make `build` fail. They can also pick strangers that get in far more often than the estimate says. With 1,000 keys and 16 bits, that was 1 in 100, and not 1 in 65,536.

**Tables with the same seed tend to accept the same strangers, so their chances can't be multiplied.** Use new seeds for each table if a stranger has to get past two, or shouldn't get in again after a rebuild.

**The same seeds only give the same bytes if the entries are in the same order.** Another order gives the same size, and the same value for each key. If you compare saved tables to see whether anything has changed, sort the entries first, with `entries.sort_by(entry => entry.key)`.

## Sizes, times and memory
| Keys for each value | Fingerprint bits | Kind | Bytes | Build | Lookup |
|-|-|-|-|-|-|
| 625,000 for each of 16 | 0 | plain | 5,585,121 | 2 to 7 s | 25 to 120 ns |
| | 8 | plain | 16,755,039 | 2 to 7 s | 25 to 120 ns |
| 9,000,000, 600,000, 200,000, 100,000, 100,000 | 0 | plain | 4,188,794 | 5.1 s | 70 ns |
| | | weighted | 954,818 | 3.2 s | 60 ns |
| | 8 | plain | 15,358,712 | 7.8 s | 220 ns |
| | | weighted | 12,124,751 | 9.3 s | 390 ns |
| The same, with the commonest as the default | 0 | plain | 1,010,358 | | |
| | | weighted | 954,830 | | |
| | 8 | plain | 1,430,098 | 2 s | 45 ns |
| | | weighted | 1,374,570 | 2 s | 45 ns |
| The other million keys alone | 0 | plain | 284,055 | | |
| | | weighted | 228,542 | | |
| | 8 | plain | 1,420,008 | | |
| | | weighted | 1,364,510 | | |
| 9,900,000, 100,000 | 0 | plain | 1,396,290 | 4.5 s | 35 ns |
| | | weighted | 125,329 | 2.6 s | 50 ns |
| 200,000 / i, for i from 1 to 200 | 0 | plain | 1,334,872 | 0.3 s | 55 ns |
| | | weighted | 1,012,304 | 1.7 s | 220 ns |

The times are for one core of a busy server, and can vary by a factor of two or more. A lookup is the average over all the keys, and in a weighted table a rare value takes longer than a common one.

A table takes about as much memory as its saved bytes, and 8 more for each distinct value if it was loaded. Loading makes no second copy of the bytes, unless you use them again afterward. Building takes far more. These are its peaks for ten million keys, beyond the entries and their keys:

| Build | Values | Fingerprint bits | Bytes for each key |
|-|-|-|-|
| Plain | 16, equally common | 0 | 52 |
| | | 8 | 53 |
| Weighted | 5, split 90/6/2/1/1 percent | 8 | 65 |
| Either kind, with a default that 90% of the keys have | The same | 8 | 29 |
| Either kind, with a default that 1% have | The same | 8 | 65 |

A default that no entry has takes no more than the same bits without it. Add about 4 bytes for each key with 32 bits in place of 8, and up to 8 under `stet run`. With a distinct value for every key and 8 bits, a plain build took 64 bytes for each, and a weighted one 84.

## What's proved
These hold for both kinds, with or without a default.

- Every key that you gave returns exactly its own value. `build` still looks up every entry before it returns, in case of a fault in the machine.
- `build` refuses an empty list of seeds, and more than 2^31 entries. Otherwise it reports a conflict exactly when a key has two values, and names the earliest entry that contradicts another, and that key's first entry.
- If there's no conflict, `build` uses the first seed that doesn't stall, and fails exactly when they all do. In a plain build without a default, a seed only stalls if the keys can't be peeled off, as SPEC.md describes, in any order.
- A table only returns values that were in your entries, or the default that you gave. With a default, it answers every lookup. `key_count` is the number of distinct keys.
- The saved size is exactly what `byte_size` and `saved_size` tell, also if you leave out the bits in both calls. A weighted table is never larger than the plain one with the same entries, bits and default, whichever seeds they have.
- `saved_size` fails exactly when a count is negative or the total is above 2^31. The counts' order and any zeros make no difference. Leaving out the bits gives the size for 8 with a default, and for 0 without. For the same number of bits, a default adds at most 12 bytes, compared with counting its keys as those of an ordinary value.
- A table that's saved and loaded is the same table. Saved bytes are refused if they're cut short, have more after them, or have any one byte changed.
- `build`, `saved_size` and `from_bytes` never panic or hang, whatever they're given. `to_bytes` and `get` never panic, and `get` allocates nothing.

The proofs don't cover running out of memory, and they take the standard library's claims about its sort, Map, SipHash and CRC-32 as given. They don't promise that a build succeeds. They'd still hold if nearly every seed stalled, or if a build that's weighted or has a default gave up on a seed that could have worked.

## What's only tested
- Few seeds stall. The tests count them for up to a million keys in plain tables, 131,071 in weighted ones and 100,000 with a default.
- Strangers get in as often as the estimate says and the fingerprint bits allow, and tables with different seeds accept different strangers.
- Tables stay within the size limits in NOTES.md, and keys that have the default take little room. The proofs would still hold if weighting and defaults saved nothing. `bits_per_key` is the size divided by the keys.
- Loading makes no second copy, and each build in the table of memory stays within 2 bytes for each key of its figure. For the five uneven values without fingerprints, a weighted table takes at most three times as long as a plain one to build and to read.
- You get the very same table from both kinds if weighting would save nothing, and `kind` says which you got. Leaving out the bits gives the very same table as asking for 8 or 0.
- Every byte of a long key counts, and sorted entries give the same bytes whatever order they were in.
- Tables that earlier releases saved still give their answers. The tests keep samples of all four versions of the format, and build one of each again byte for byte. They also have separate readers for versions 1 and 2.
- A program that uses the package can be released. The scripts in test/ release three in new projects, including the example above.
