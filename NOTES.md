# Notes

## Open questions
- The spec doesn't say how a table gets to the device that has no room for the keys. We take it that a table has to be saved as bytes and loaded elsewhere.
- The spec doesn't say what a value is, or how small the set is. A value is any Int, and the set is whichever values the entries have.
- The spec doesn't say whether the keys may be hostile. We use the seeds just as they're given, so builds can be repeated, and leave it to the caller to keep them secret. Someone who knows them can make every seed stall, or pick strangers that beat the estimate. Should the package offer to draw the seeds itself?
- The spec doesn't say whether a saved table may be tampered with. We only detect accidents, so a forged one with the right checksum loads. Should a device be able to tell who built a table?

## Rules that must always hold
1. Every key that I gave the builder returns exactly its own value. I never get a partly correct table.
2. If I give the same key two different values, the build is refused, and I'm told where.
3. If peeling stalls, my next seed is tried. I'm only told of a failure when all of them have stalled.
4. The table doesn't keep my keys, and its size doesn't depend on how long they are.
5. The bits per key and the chance of accepting a stranger that the table reports are true. The chance is for strangers that were chosen without knowing the table or its seed.
6. A table that I save gives the same answers when it's loaded, and a damaged one is refused without a crash.

## Other rules
- Keys are compared byte for byte, so case and Unicode forms matter. The empty key is a key.
- An entry that's repeated with the same value is accepted, and counts once.
- Of several conflicts, the one reported is the earliest entry that contradicts another, with its key's first entry. Positions start at 0, and the report doesn't depend on the seeds.
- An empty list of seeds is refused before the entries are looked at.
- A table may have no keys. It accepts nothing, and its bits per key is infinite.
- If the number of values isn't a power of two, the unused codes reject some strangers even without fingerprints, and the estimate allows for that.
- Loading a table needs no room for a second copy of its cells.
- A table that was saved in version 1 of the format has to go on loading, with the same answers.
