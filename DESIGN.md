# How it works
rhythm.stet has the public types and calls, and the claims that a caller relies on. The files named here are in src/, and none of them import each other in a cycle. Code that proposes a schedule isn't trusted, since every proposal is then measured exactly against the events.

## From events to the single answer
1. **Fold** (band, histogram, rates). Each candidate period has a histogram of 64 phases, and every event is added to all of them. There are about 500 candidates to an octave at first. When a stream grows too long for their spacing, finer ones replace them around the best, and all the events are folded onto those.
2. **Tune** (tuning, nearby, line, runs). The highest peaks are tuned against the event times, without stragglers. A rhythm that comes in runs is also tuned from its longest one, even if that's just two beats, to the period that carries it across the outages to the most events.
3. **Score** (fit, chance, zones, clock, odds). A schedule is scored by how many cycles it fills and how tightly, compared with chance. A beat is easier to fill if the time beside it is crowded (crowds, flanks), and the longest spell may be scored apart from the other beats (spells).
4. **Try rivals** (leads, rivals, multiples). The leader's multiples and its likeliest fraction are tried too. If no score is beyond doubt, so are a crowd's multiples, and the best schedule of the few events that are far from any other.
5. **Choose** (fit). The top score wins, unless a shorter period holds all of its events and enough others in between. Of schedules that hold the same events, the one with the fewest empty cycles wins.
6. **Correct** (fractions, moves, clusters). A winner that's a mere fraction gives way to its multiple, and one that cuts across a move gives way to the job's own period. If its beats have several events each, it's shifted to hold them all.
7. **Judge** (verdict, retries). It's a rhythm if it's old enough, meets the odds and isn't just retries.
8. **Apply usual periods** (usual). They come last, so they're never evidence.

## The list
The list takes the winner, sets its events aside, and folds the rest again, until nothing meets the odds (listing, jobs). If the winner is only retries, just the first try of each group is kept.

A winner that's a blend is split first (blends, phases). To find its jobs, every multiple up to 256 times the period is tried, and beyond that the 32 commonest distances between its events. Each job is then listed if it can join the stronger ones (admission) without breaking the rules of a list (roster). Its missed beats and late runs are worked out in missed.

## Words in the code
| Word | Meaning |
|-|-|
| search | The caller's settings, once they've been checked, but for the usual periods. |
| stream | Some sorted events, with the search and how they look to chance. |
| schedule | A steady series of beats, in units much finer than a tick. |
| hit | An event that's near a beat, with that beat's number. |
| lead | A rough schedule that's worth tuning. |
| fit | A schedule that has been measured against a stream, with its score. |
| zone | The ticks around each beat in which a score counts an event. |
| straggler | A lone event so far from the others that a tiny change of period would put a beat on it. |
| spell | At least 20 filled beats with no long gap. |
| segment | The part of a moved job that a schedule passes through, up to a gap or a jump. It may have just five beats. |

## Tests and proofs
A module's own tests are beside it, and those of the public calls are in tests/. Their helpers are in tests/helpers/, where `ask` gets both answers for some times and checks the rules of a list.

Spec functions and slow models repeat the code that they check, on purpose, so that one slip can't change both. Longer lemmas are in proofs/ and src/proofs/.
