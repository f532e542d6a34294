# Reviews

## 2027-01-07, at 82e203f
**No bug found.**

### For the owner to decide
README.md or NOTES.md names each of these gaps. They break no rule, but could hurt a user.

1. **A default without fingerprint bits may never reach a stranger.** `fingerprint_bits` is 0 unless it's given. With heron: 1, otter: 2 and `default: 0`, none of 10,000 strangers got 0, and teapot got 1. The table truly reports a chance of 1. But someone who names "denied" as the default and forgets the bits lets everyone in. Should such a build be refused, or get some bits?
2. **Known seeds let others break a build, or get strangers in.** README.md warns of this, but its first example and the demo use seeds 1 to 8, and callers copy those. Should they use random ones?
   - Sixteen chosen keys, found in 3 ms, made all eight seeds stall for a plain table of 1,000 others.
   - With a default, 8,000 chosen keys among 100,000 stalled seven of the eight. Random seeds built it.
   - Strangers chosen from the seed alone got past 16 fingerprint bits 1 time in 100 with 1,000 keys, as README.md says. With two keys it was 3 times in 4.
3. **A forged table loads and gives wrong answers.** With up to three bytes changed and the checksum mended, most tables loaded, and over half of those gave some known key a wrong answer. Is it enough to tell users to trust the source?
4. **With few fingerprint bits, the default's names still take much of the room.** This is the open question in NOTES.md. The ticket's names take 954,830 bytes weighted with 0 to 4 bits, where the others alone take 228,542 to 796,534. With 8 bits, 1,000 others among ten million take 2,583 bytes plain, and 1,344 alone.

### What I tried
The callers weren't committed. Most imported the package as a user would, and README.md's first example printed what it says.
- **12,000 random tables,** of both kinds, with and without a default, and with 0 to 32 bits. They had up to 300 values, tied counts, repeated entries, the empty key and the extreme Ints. After saving and loading, every key had its value, the size was the one told, and `kind`, `key_count` and `bits_per_key` were right. For each table, 50,000 strangers got in as often as it said.
- **The release before defaults** built the same bytes for all 6,000 of those that had no default, and refused the other 6,000 as an unknown version.
- **Stalled seeds,** for 135 plain sizes from 1 key to 30 million, and ten splits that were weighted or had a default. The worst was 5.6%, at 37 keys.
- **The worst split for weighting,** by a search over 2 to 50 values with at least 10,000 keys each. It took 1.26 times the information in the values.
- **Slow input:** three million distinct or patterned values, ten million repeats or conflicts of three keys, and `saved_size` for 30 million counts that add up to nearly 2^31. None took over about 2 seconds.
- **1.2 million tries at damaging a table,** in all four versions. Every damaged one was refused. With the checksum mended, none panicked in loading or in a lookup.
- **150 million keys,** plain with 32 bits and weighted with a default. Each built with its first seed, in about 70 seconds. There wasn't the memory to build near the limit of 2^31.

## 2027-01-07, at e5dc580
A second review, which looked where the first didn't. **One bug found.** No table gave a wrong answer.

### Bug: README.md's first example can't be released
- **Input:** Make a project with `stet new DIR tool`, remove its sample sources and tests, and save README.md's first example as src/main.stet. Run `stet add PATH/TO/keyless local/keyless`, `stet needs src/main.stet --fix` and `stet release`.
- **The right answer:** It writes out/main. SPEC.md asks for a package that other programs import, and the example has no claims of its own. With the package as it was at ae1f143, before weighted tables, it's released and runs.
- **What it did:** After 85 seconds it exits with 1, and builds nothing:

  ```
  release: FAILED: 2 claims aren't proved (deps/local.keyless/cascade.stet:170, deps/local.keyless/proofs/keys.stet:118).
  ```

That was with `--fresh`, on an idle machine, with stet 20270105-b000e3838. `stet prove --thorough` fails in that project too, and three other programs that call `build` were refused for the same two claims. The example also fails with the package at 8d9fcfb, before defaults.

These all pass, so they don't show it: `stet build` and `stet prove deps` in the caller, `stet release` in the package itself, and the release of a program that only calls `from_bytes` and `get`.

### For the owner to decide
1. **Building takes more memory than README.md says.** It gives 50 bytes for each key beyond the entries, for ten million keys with 16 values. That table took 52 at ae1f143, and takes 63 now. The ticket's names take 76, weighted with 8 fingerprint bits and no default. Someone who chooses a machine by that figure could run out. Should the figure change, or the build?
2. **"Fixed seeds give the same table from the same entries" needs the same order too.** Reversing 400,000 entries with five values gave the same size but different bytes, in both kinds, with and without a default. That matters to someone who compares saved tables to see whether devices need an update. Is it enough to say so?
3. **With fixed seeds, the same strangers keep getting in.** Each table's own chance is true, but two tables' chances can't be multiplied. After one name in 400,000 was changed, 88% of the strangers that a plain table accepted were accepted again. Two unrelated tables of two keys, with 8 bits, shared half of theirs, and 1 in 240 with different seeds. Should README.md advise new seeds for each table?

### What I tried
The callers weren't committed.
- **Shipping it as a user would,** which found the bug.
- **Other targets.** The 84 tests that can run as Wasm and as JavaScript pass in both. A table built at compile time has the same bytes as one built at run time.
- **Files on a device.** Tables of 43 to 49 MB, in all four versions, loaded in under 0.4 MB more than their size, and all ten million keys had their values. Files that were doubled, spliced from two tables, given CR LF line ends or passed through UTF-8 were refused.
- **Strangers that resemble keys:** known names in upper case, cut short, doubled, or ending in a zero byte or a newline, and names that a rebuild had dropped. All got in as often as the table said.
- **Odd keys and seeds:** keys of over 4 GB, 30,000 keys of zeros that differ only in length, and the seeds 0 and 2^64 - 1. Eight tasks also read one table together.
- **Stalls at the layout's edges:** every size up to 1,500 keys (at worst 6.4% of seeds), both sides of each change in the number of segments up to 200,000 keys (3%), and 500 setups with a default and 1 to 40 other keys (5.2%).
- **A billion keys,** with the package's hash and layout but a leaner peeler of my own. Two seeds peeled. The third left two keys, and two did share a 64-bit hash, as README.md warns. That's too few seeds to give a rate. A run at 2^31 keys didn't finish in 20 minutes.
