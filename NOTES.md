# Notes

## Open questions
- The spec doesn't say how a table gets to the device that has no room for the keys. We take it that a table has to be saved as bytes and loaded elsewhere.
- The spec doesn't say what a value is, or how small the set is. A value is any Int, and the set is whichever values the entries have.

## Rules that must always hold
1. Every key that I gave the builder returns exactly its own value. I never get a partly correct table.
2. If I give the same key two different values, the build is refused, and I'm told where.
3. If peeling stalls, my next seed is tried. I'm only told of a failure when all of them have stalled.
4. The table doesn't keep my keys, and its size doesn't depend on how long they are.
5. The bits per key and the chance of accepting a stranger that the table reports are true.
6. A table that I save gives the same answers when it's loaded, and a damaged one is refused without a crash.
