# Notes

## Rules that must always hold
Rules 2 to 7 hold of the single answer and of each listed rhythm.

1. Every candidate's histogram counts each accepted event exactly once, and a refused event changes nothing. An event is refused if it's out of range, or before the previous one. Two may share a time.
2. I never get a mere fraction of a period. If exactly the same events lie within the tolerance of a period's beats and of its fraction's, I get the one that leaves fewer empty cycles. And I never get a period when more than four in five of the gaps between its filled beats are whole cycles of one multiple of it that's in my range.
3. I'm never told of a rhythm before `min_cycles` full cycles of it have passed. They're counted from the first beat that has an event to the last, leaving out stragglers, so silence alone never adds any.
4. The period that I get is in the range that I asked for.
5. A beat is only called missed if its time has passed and no event came within the tolerance of it.
6. The window for the next event is never one that has already closed, though it may have opened.
7. Unrelated events are hardly ever called a rhythm, even if they keep office hours, are retried, or come from a coarse clock whose step I gave. Retries that look like a rhythm by themselves may be called one: five even tries by default, or a few groups that line up within 16 of their gaps.
8. No rhythm is listed on the strength of another's events. It meets the odds without the stronger ones' events, and those that it shares with no other listed rhythm span `min_cycles`.
9. Every event is listed under each rhythm whose beat it's on, or else as unrelated. Every beat before a rhythm's next, from its first, has one of its events or is in one of its runs, never both.
10. Naming usual periods never adds a rhythm or takes one away. One that I get is within a twentieth of the estimate that it replaced, and has at least as many filled beats.

## Other rules that a user would notice

### Which rhythm is found
- A detector forgets nothing. The single answer is one steady rhythm over the whole stream: of two, the one with more evidence, or a blend. After a restart at another phase, it may be the old phase, with every beat since counted as missed.
- If the best schedule is too young or is only retries, there's no single answer, not even a fraction of it or a weaker rhythm. The list leaves out that schedule and its fractions, but has the weaker rhythms.
- A rhythm that has stopped is still reported and listed, with a growing run of missed beats. Asking as of a later time never changes which rhythms are listed, only their missed beats and windows.
- The longer a stream spans, the more evidence a rhythm needs. So one event from long ago can put off the answer by a few beats.
- On a long stream, a rhythm that begins late may go unnoticed until the number of events has grown by half. So `add` and `add_all` can differ on it, but a multiple of its period isn't given in its place if it fills over a quarter of its beats.
- The candidates may be refined as a stream grows, so `candidates()` needn't give the same periods twice.

### Fractions and multiples
- A mere fraction gives way to its longest such multiple in the range, at the phase with the most evidence, which has to meet `min_cycles` and `min_odds` itself. A multiple that's estimated as just past `longest` still stands in, as `longest`, if that fills as many beats.
- A period wins over a tighter multiple if it fills the beats in between at least a quarter as often, and chance would do that less than once in 1000 tries. Rule 2 outranks this.
- A true period outside the range may be reported as a fraction or a multiple that's inside it.

### Events on a beat
- Several events on one beat fill it once. An unrelated event that lands on a beat fills it too.
- If a rhythm's beats have several events within twice the tolerance, its schedule is moved to hold as many as it can. It takes two such beats, more than strays would make, and either over two in five of its beats or more than there are events elsewhere. It stays where it is if that would leave out over one in twenty, and more than strays would be. The odds are those of the tighter schedule.
- With one event to a beat, a tighter schedule may call a beat missed that a looser one would fill. With a tolerance of 10, the times 10, 3001, 6005, 9006, 11993, 14992, 17990 and 21009 get a period of 2997 with one beat missed, though 3000 misses none.
- A straggler is a lone event that's before or after the rest of a rhythm by over twice its length, and by over 16 of its median gaps. It doesn't move the schedule or count as evidence, unless it's within 16 cycles of the latest event, since the rhythm may be resuming. But it can be the first beat: one event exactly 1000 cycles before 20 steady beats gives 999 of 1020 missed.

### Moves and late runs
- A spell is 20 or more filled beats that are over half of the beats that they span, with no gap of over four times the rhythm's median one. A schedule's longest spell may be judged apart from its other beats, so the beats that are empty since a move don't count against it.
- A schedule that's tilted against the spells that it passes through gives way to the longest one's own period, if the drift is steady, over five standard errors, and more in all than the clock's step. Spells that one phase can hold are then one rhythm. But a schedule that holds every run through three or more moves stays, as drift.
- An event within three times the tolerance of a beat that a stronger rhythm missed is a late run. It's no evidence for a weaker rhythm, and that beat is still missed. Only beats after the stronger one's first count, and not a spell of them with no filled beat in between. So a job that slips a little for good is listed again once it has 20 runs at its new time, or is stronger there.

### Clocks
- If every gap between events is a multiple of some step below `shortest`, that step is guessed to be the clock's, whatever `clock_step` is. Lining up with it is no evidence of a rhythm, though a spell is still judged apart.
- One jump of a guessed step is a move, since a job that's moved by that much looks the same. So a drifting job on a coarse clock may get a period that's a whole number of steps, until its third jump. Setting `clock_step` avoids that.

### Crowds
- A beat that's inside a crowd is judged against that crowd, and not against the stream as a whole. It's in one if most of the seven slots to one side of it are much busier than the rest of the stream, where a slot is twice the tolerance. So a job whose own jitter is many times the tolerance is a crowd too.
- A slot that has the same number of events on over two beats in three, for the whole stream or for 20 beats or more, belongs to other jobs, and is no part of a crowd.

### Retries
- Groups are parted by over 16 of the rhythm's median gaps. Their cycles are counted by their shortest gap, so a fraction of it doesn't make them longer. If the median gap is common among the events off the beats too, a pause of over `min_cycles` gaps is enough to part them, and any group with at most `min_cycles` filled beats is short.
- The single answer for a job that's retried after every run may be the retries' gap, if that's in the range. But pairs of events that recur at a long, steady period in the range are usually given that period.

### Blends in the list
- A blend is split into its jobs if one to seven phases of a multiple in the range are each more than half filled, the other phases are together at most a fifth filled, and each fuller phase is a rhythm by itself. The shortest multiple with such phases decides, so if one of them isn't a rhythm, the blend stays. A weekday job is daily until all five days are old enough.
- When the fuller phases hold at most half of the filled beats, each has to be fuller than luck would make one in 100 tries.
- Beats that only a stronger rhythm's events fill count as neither filled nor empty, and a phase that's mostly such beats isn't one of the seven.
- A blend with just one fuller phase, which has most of its events and is too young, is a fraction of a young rhythm, and isn't listed.
- If a weaker rhythm would leave a stronger one too few cycles of its own, the stronger one is dropped as too young, so long as most of its events are its own. Otherwise the weaker one isn't listed.

### Usual periods
- Any of a beat's events can make a usual period fit, and the period needn't count the same cycles between them as the estimate does.
- One that fits is passed over for the next nearest if it would break a rule that must always hold. So one that's outside the range is accepted as a setting, but never reported. The odds aren't judged again.
- One that's exactly a twentieth from the precise estimate may be reported, and the estimate's rounding error of 2^-32 of a tick doesn't count against it.
- The phase is halfway between the earliest and the latest of the events that it fits, rounded down to a tick. They're the closest to each of the estimate's beats, or if those don't fit, lose a filled beat or break rule 2 or 3, the choice of one from each beat that lies closest together. If another phase keeps more of the estimate's events, it's centered on the most that one can keep. No other phase is tried, even to keep rule 8.
- In the list, if two rhythms can't both have their usual periods and keep rule 8, the one whose estimate would be listed first is tried first.
