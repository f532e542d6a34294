# Reviews

## 2027-01-07, at 82e203f
**No bug found.**

### For the owner to decide
README.md or NOTES.md names each of these gaps. They break no rule, but could hurt a user.

1. **A default without fingerprint bits may never reach a stranger.** `fingerprint_bits` is 0 unless it's given. With heron: 1, otter: 2 and `default: 0`, none of 10,000 strangers got 0, and teapot got 1. The table truly reports a chance of 1. But someone who names "denied" as the default and forgets the bits lets everyone in. Should such a build be refused, or get some bits?
2. **Known seeds let others break a build, or get strangers in.** README.md warns of this, but its first example and the demo use seeds 1 to 8, and callers copy those. Should they use random ones?
   - Sixteen chosen keys, found in 3 ms, made all eight seeds stall for a plain table of 1,000 others.
   - With a default, 8,000 chosen keys among 100,000 stalled seven of the eight. Random seeds built it.
   - Strangers chosen from the seed alone got past 16 fingerprint bits 1 time in 100 with 1,000 keys, as README.md says. With two keys it was 3 times in 4.
3. **A forged table loads and gives wrong answers.** With up to three bytes changed and the checksum mended, most tables loaded, and over half of those gave some known key a wrong answer. Is it enough to tell users to trust the source?
4. **With few fingerprint bits, the default's names still take much of the room.** This is the open question in NOTES.md. The ticket's names take 954,830 bytes weighted with 0 to 4 bits, where the others alone take 228,542 to 796,534. With 8 bits, 1,000 others among ten million take 2,583 bytes plain, and 1,344 alone.

### What I tried
The callers weren't committed. Most imported the package as a user would, and README.md's first example printed what it says.
- **12,000 random tables,** of both kinds, with and without a default, and with 0 to 32 bits. They had up to 300 values, tied counts, repeated entries, the empty key and the extreme Ints. After saving and loading, every key had its value, the size was the one told, and `kind`, `key_count` and `bits_per_key` were right. For each table, 50,000 strangers got in as often as it said.
- **The release before defaults** built the same bytes for all 6,000 of those that had no default, and refused the other 6,000 as an unknown version.
- **Stalled seeds,** for 135 plain sizes from 1 key to 30 million, and ten splits that were weighted or had a default. The worst was 5.6%, at 37 keys.
- **The worst split for weighting,** by a search over 2 to 50 values with at least 10,000 keys each. It took 1.26 times the information in the values.
- **Slow input:** three million distinct or patterned values, ten million repeats or conflicts of three keys, and `saved_size` for 30 million counts that add up to nearly 2^31. None took over about 2 seconds.
- **1.2 million tries at damaging a table,** in all four versions. Every damaged one was refused. With the checksum mended, none panicked in loading or in a lookup.
- **150 million keys,** plain with 32 bits and weighted with a default. Each built with its first seed, in about 70 seconds. There wasn't the memory to build near the limit of 2^31.
