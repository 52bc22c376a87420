# Notes

## Open questions about the spec
- **Are events from a mostly coarse clock "unrelated"?** A clock's step is only allowed for when every gap is a multiple of it. Sixty random times on a step of 100, with one of them moved by a tick, were called a rhythm in every trial. Allowing for a step that most gaps share would stop that, but could hide an exact rhythm among a few strays, so it isn't done.
- **How many full cycles are "enough"?** Four by default, and the caller can set it. They're counted from the first beat that has an event to the last, leaving out stragglers (below), so silence alone never adds any. A rhythm also has to beat chance, which takes longer when the tolerance is a large part of the period.
- **Which events are "accepted"?** Any whose time is in range and isn't before the previous event's. Two events may share a time.
- **When do two periods "cluster equally well"?** When exactly the same events lie within the tolerance of their beats.
- **Are the candidates fixed?** No. A fixed set smears any period that lies between two of them, so a long stream gets finer ones. That means that a detector keeps every accepted time, to fold onto them.

## Rules that must always hold
1. Every candidate's histogram counts each accepted event exactly once, and a refused event changes nothing.
2. When a period and one of its fractions cluster equally well, I get the one that leaves fewer empty cycles.
3. I'm never told of a rhythm before enough full cycles of it have passed.
4. The period that I get is in the range that I asked for.
5. A beat is only called missed if its time has passed and no event came within the tolerance of it.
6. The window for the next event is never one that has already closed.
7. Unrelated events alone are hardly ever called a rhythm.

## Other rules that a user would notice
- A detector looks for one steady rhythm over its whole stream, and forgets nothing. Of two, it reports the one with more evidence. After a schedule changes, start a new detector.
- While the best rhythm is too young, nothing is reported, not even a fraction of it or a weaker rhythm.
- A rhythm that has stopped is still reported, with a growing share of missed beats.
- Several events on one beat fill it once. An unrelated event that lands on a beat fills it too.
- A straggler is a lone event that's before or after the rest of a rhythm by over twice its length, and by over 16 of its usual gaps. It adds no cycles toward `min_cycles`. It doesn't move the schedule or count as evidence either, unless it's within 16 cycles of the latest event, since the rhythm may be resuming.
- The longer a stream spans, the more evidence a rhythm needs. So one event from long ago can put off the answer by a few beats.
- A fraction that holds more events than its period can win. In a stream of a few beats, one stray exactly halfway between two can be enough.
- A true period outside the range may be reported as a fraction or a multiple that's inside it.
- If every gap between events is a multiple of some step below `shortest`, that step is taken to be the clock's, and lining up with it is no evidence of a rhythm.
- On a long stream, a rhythm that begins late may go unnoticed until the number of events has grown by half. So `add` and `add_all` can differ on a faint rhythm.
- The window for the next event may already be open, so its `earliest` can be in the past.
