# Notes

## Open questions
None.

## Rules that must always hold
1. Every key that I gave the builder returns exactly its own value, from a plain table or a weighted one, even if that value is the default. I never get a partly correct table.
2. If I give the same key two different values, the build is refused, and I'm told where.
3. If a seed stalls, my next one is tried. I'm only told of a failure when all of them have stalled.
4. The table doesn't keep my keys, and its size doesn't depend on how long they are.
5. The bits per key and the chance of accepting a stranger that the table reports are true, and with f fingerprint bits that chance is at most about one in 2^f. A table with a default answers every lookup, and its chance is that of getting any other value. This is for strangers that were chosen without knowing the table or its seed.
6. A table that I save gives the same answers when it's loaded, by this release or any later one. A damaged one is refused without a crash.
7. The size that I'm told beforehand is exactly the size that I get, also when I give a default and leave out the bits in both calls.
8. A weighted table is never larger than the plain one.
9. A program that uses the package as README.md shows can be released.

## Other rules
- Keys are compared byte for byte, so case and Unicode forms matter. The empty key is a key.
- An entry that's repeated with the same value is accepted, and counts once, also toward its value's weight.
- The positions in a conflict start at 0.
- In a table that's peeled in stages, a stage that stalls is hashed afresh from the same seed. The seed has only stalled once a stage has done so four times.
- A table may have no keys. It returns nothing, or its default, and its bits per key is infinite.
- If I ask for a size, and a count is negative and the total is too large as well, I'm told of the negative count.
- Weighting is only used, and a default's keys are only left out, if that saves at least a byte. Leaving them out doesn't make a plain table say that it's weighted.
- The reported chance allows for a plain table's unused codes, and for any fingerprint bits that a table uses beyond those that I asked for.
- Weighted tables stay within these sizes, and other uneven splits gain likewise:
  - 9,000,000, 600,000, 200,000, 100,000 and 100,000 keys take at most 1,100,000 bytes, or 12,400,000 with 8 fingerprint bits. Without fingerprints, building and an average lookup take at most three times as long as for the plain table.
  - 9,900,000 and 100,000 keys take at most 160,000 bytes, and 999,999 and 1 take at most 1,000.
  - 200,000 / i keys, for i from 1 to 200, take at most 1,100,000 bytes.
- Building a plain table of ten million keys with 16 values and no default takes at most 54 bytes for each key beyond the entries, with 0 or 8 fingerprint bits.
- A plain table is saved in version 1 of the format, and a weighted one in version 2. One with a default is saved in version 3 or 4.
