# rhythm
A Stet package that finds the period and phase behind a stream of event times, such as a recurring payment, a scheduled job or a blinking beacon. It tolerates jitter, missed beats and unrelated events.

Add it to your project with `stet add PATH/TO/THIS/FOLDER local/rhythm`.

```stet
import local/rhythm { Detector, Settings }

fn main() {
  var detector = Detector(Settings { shortest: 100, longest: 5000, tolerance: 5 })

  // The beat at 4000 is missing, and 2417 and 5630 have nothing to do with it.
  for time in [0, 1002, 1999, 2417, 3001, 4998, 5630, 6000, 7001] { detector.add(time) }

  if detector.rhythm() is some(found) {
    Console.print("every {found.period}, with {found.missed_share()} of the beats missed")
    Console.print("next between {found.next.earliest} and {found.next.latest}")
  }
}
```
```text
every 1000, with 0.125 of the beats missed
next between 7990 and 8008
```
demo/main.stet is a longer example, which watches a backup job.

## Using it
Time is a whole number of ticks, within 2^62 of zero. A tick can be a nanosecond or a day, as long as the settings and the events agree. The true period needn't be a whole number of them.

| Setting | Meaning |
|-|-|
| `shortest`, `longest` | The range of periods to look in, from 2 to 2^60 ticks. |
| `tolerance` | How early or late an event may be. It has to be under half of `shortest`. |
| `min_cycles` | The full cycles that a rhythm's events have to span before it's claimed. The default is 4. |
| `min_odds` | The odds needed against unrelated events doing as well. The default is 1000, for about one false alarm in 1000 streams or fewer. Asking after every event gives chance more tries. |

| Call | What it does |
|-|-|
| `Detector(settings)` | Makes a detector, or fails with `BadSettings`. |
| `add(time)` | Adds an event. It fails with a `Refusal` if the time is out of range or before the previous event. |
| `add_all(times)` | Adds a sorted batch, faster. If one time is refused, none is added. |
| `rhythm()` | Returns the best rhythm as of the latest event, or none if there's no convincing one yet. |
| `rhythm_at(now)` | The same at a later time, so that beats which passed in silence count as missed. |
| `candidates()` | Returns each candidate's period and histogram, for plotting. |

| In a `Rhythm` | Meaning |
|-|-|
| `period`, `precise_period` | The period to the nearest tick, and as a float. |
| `first_beat` | When the first beat that had an event was due, which gives the phase. |
| `next` | The `earliest`, `expected` and `latest` time for the next event. The window is the tolerance plus the estimate's own error. |
| `beats`, `missed`, `missed_share()` | The beats since the first, and those that had no event. |
| `events_on_beat` | How many events were within the tolerance of a beat. |

## How it works
Each candidate period has a histogram of 64 phases, and every event is added to all of them. There are about 500 candidates to an octave at first. When a stream grows too long for their spacing, finer ones replace them around the best, and all the events are folded onto those.

The highest peaks are tuned against the event times, and scored by how many cycles they fill and how tightly, compared with chance. If several schedules hold the same events, as a period and its half do, the one with the fewest empty cycles wins. Last, the winner is stretched to its longest multiple that loses none of its events.

A detector keeps every time, and about 0.5 MB for each octave. bench/main.stet gave these figures for periods from 10 seconds to an hour:

| Events | `add_all` | `add`, in total | One `rhythm()` |
|-|-|-|-|
| 100 | 5 ms | 14 ms | 2 ms |
| 10,000 | 0.3 s | 0.8 s | 40 ms |
| 100,000 | 3.4 s | 9 s | 0.5 s |

Most calls of `add` take microseconds, but one that replaces the candidates takes as long as `add_all` would for the whole stream. A million events took under two minutes and 750 MB.

## What's proved
These hold for every call that returns.
- Every candidate's histogram counts each accepted event exactly once, in the bin for its phase. An event is accepted exactly when it's in range and in order, and a refused one changes nothing.
- Every period in the range always has a candidate within about a factor of two of it, however long the stream. It's only tested that the first candidates are closely spaced, and that the finer ones follow the rhythm.
- Every call ends, and no sum overflows and no index is out of range, even at the limits of time. Making a detector, adding events and listing the candidates never panic.
- `rhythm` and `rhythm_at` never report a fraction: no whole multiple of the reported schedule is in the range and still has every beat that has an event. That holds whichever schedules were tried.
- Of the schedules that were tried and that have the same events on their beats as the reported one, none has fewer empty cycles.
- A rhythm is only reported when its first and last beats that have an event are at least `min_cycles` apart. So neither silence nor an event off the beats can make it old enough.
- The winning schedule is reported exactly when it's old enough and its score is at least the logarithm of `min_odds`. What the score is worth is only tested.
- Its `period` is in the range that was asked for.
- Its `period`, `precise_period`, `first_beat` and `next.expected` come from one steady schedule in that range, for which `missed` and `events_on_beat` are exact. No beat before `first_beat` has an event. A beat isn't called missed until its tolerance has run out.
- The window for the next event hasn't closed, is for a beat that has no event yet, and reaches at least the tolerance on each side.

## What's only tested
- That a rhythm which is there gets found, and how accurate its period and window are. On streams where the rhythm was barely visible, up to one trial in twenty gave a wrong period, often a multiple or a fraction of the true one.
- That a period wins over a fraction when it isn't an exact multiple of it, or when a few unrelated events lie on the fraction's beats alone.
- That converting the schedule's period to a float leaves `precise_period` in the range, and within half a tick of `period` as far as a float can tell.
- That unrelated events are seldom called a rhythm. `min_odds` is an estimate. It's checked against odds that were worked out by hand, and on thousands of random streams.
- That `rhythm` and `rhythm_at` never reach the package's one call of `panic`, in `to_fine`. It checks at run time that a correction which was worked out in floats is a number that fits in an Int.
