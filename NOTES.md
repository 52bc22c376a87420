# Notes

## Open questions about the spec
- **How many full cycles are "enough"?** Four by default, and the caller can set it. They're counted from the first beat that has an event to the last, so silence alone never adds any.
- **Which events are "accepted"?** Any whose time is in range and isn't before the previous event's. Two events may share a time.
- **When do two periods "cluster equally well"?** When exactly the same events lie within the tolerance of their beats.

## Rules that must always hold
1. Every candidate's histogram counts each accepted event exactly once, and a refused event changes nothing.
2. When a period and one of its fractions cluster equally well, I get the one that leaves fewer empty cycles.
3. I'm never told of a rhythm before enough full cycles of it have passed.
4. The period that I get is in the range that I asked for.
5. A beat is only called missed if its time has passed and no event came within the tolerance of it.
6. The window for the next event is never one that has already closed.
7. Unrelated events alone are hardly ever called a rhythm.
