# rhythm
This Stet package finds the schedule behind a stream of event times, such as a recurring payment, a scheduled job or a blinking beacon. You give it a range of periods and a tolerance. It tells you the period, when the next event is due and how many beats were missed, even if events come early or late, or are mixed with unrelated ones.

## A first use
Add the package to your project with `stet add PATH/TO/THIS/FOLDER local/rhythm`. Then save this as src/main.stet, and run `stet run src/main.stet`.

```stet
import local/rhythm { Detector, Settings }

fn main() {
  var detector = Detector(Settings { shortest: 100, longest: 5000, tolerance: 5 })

  // The beat at 4000 is missing, and 2417 and 5630 have nothing to do with it.
  for time in [0, 1002, 1999, 2417, 3001, 4998, 5630, 6000, 7001] { detector.add(time) }

  if detector.rhythm() is some(found) {
    Console.print("every {found.period}, with {found.missed_share()} of the beats missed")
    Console.print("next between {found.next.earliest} and {found.next.latest}")
  }
}
```
```text
every 1000, with 0.125 of the beats missed
next between 7990 and 8008
```

A *beat* is a time at which an event is due. An event *fills* a beat if it's within the tolerance of it, and a beat that passes unfilled is *missed*. demo/main.stet is a longer example, which watches a backup job.

## Settings and calls
Time is a whole number of ticks, less than 2^62 from zero. A tick can be a nanosecond or a day, as long as the settings and the events agree. The true period needn't be a whole number of them.

| Setting | Meaning |
|-|-|
| `shortest`, `longest` | These give the range of periods to look in, from 2 to 2^60 ticks. |
| `tolerance` | An event may be this early or late. It has to be under half of `shortest`. |
| `min_cycles` | A rhythm's events have to span this many full cycles. The default is 4. |
| `min_odds` | The odds against unrelated events doing as well have to be this high. The default of 1000 gives about one false alarm in 1000 streams, or fewer. |
| `clock_step` | Your clock moves by this many ticks at once, rounded up. The default is 1, and it has to be under `shortest`. |
| `usual_periods` | These periods are reported exactly, wherever one fits. Each has to be at least 2, and their order and repeats don't matter. There are none by default. |

| Call | What it does |
|-|-|
| `Detector(settings)` | It makes a detector, or fails with `BadSettings`. |
| `add(time)` | It adds an event, or fails with a `Refusal` if the time is out of range or before the previous event. |
| `add_all(times)` | It adds a sorted batch, faster. If one time is refused, none is added. |
| `rhythm()` | It returns the best rhythm as of the latest event, or none if there's no convincing one yet. This is the *single answer*. |
| `rhythms()` | It lists every rhythm, with its events and missed beats, and the unrelated events. |
| `rhythm_at(now)`, `rhythms_at(now)` | They answer as of a later time, so that beats which passed in silence count as missed. They refuse a time that `add` would. |
| `candidates()` | It returns each candidate period and its histogram of phases, for plotting. |

A `Rhythm` has its `period` to the nearest tick, and `precise_period` as a float. Its `first_beat` is when the first filled beat was due. `beats` counts the beats since then, `missed` and `missed_share()` say how many had no event, and `events_on_beat` counts the events that were on time. The window `next` has the `earliest`, `expected` and `latest` time for the next event, and allows for both the tolerance and the estimate's own error.

## Several rhythms
The single answer for two nightly jobs may be a *blend*, such as "every 3 hours, mostly missed". The list tells them apart.

```stet
import local/rhythm { Detector, Settings }

fn main() {
  var times: List<Int> = [40_000]
  for night in 0..30 {
    if night != 10 and night != 11 { times.push(86_400 * night + 7200) }
    times.push(86_400 * night + 18_000)
  }

  var detector = Detector(Settings { shortest: 3600, longest: 691_200, tolerance: 60 })
  detector.add_all(times.sorted())

  listing = detector.rhythms()
  for listed in listing.rhythms {
    rhythm = listed.rhythm
    Console.print("every {rhythm.period} from {rhythm.first_beat}: {listed.events.size} events")
    for run in listed.missed_runs { Console.print("  missed {run.count} from {run.first_due}") }
  }

  Console.print("unrelated: {listing.unrelated}")
}
```
```text
every 86400 from 7200: 28 events
  missed 2 from 871200
every 86400 from 18000: 30 events
unrelated: [40000]
```

Rhythms come in order of first beat, and then of period. Events and runs of missed beats are oldest first, and repeated times are kept. An event on the beats of two rhythms fills both, and both list it.

Up to seven jobs that share a period are listed in place of their blend, so a weekday job is five weekly rhythms. A job that was moved is listed once for each time that it has kept, at its own period. Events that are all within the tolerance of one schedule are one rhythm, even if each beat has several.

## Exact periods
A period is estimated from the events, so a weekly job often comes out a few seconds off. Add `usual_periods: [86_400, 604_800]` to the settings to get exactly a day or a week instead.

A usual period *fits* a rhythm if, at some phase, it has a beat within the tolerance of an event from each of the rhythm's filled beats. Of those that fit and are within a twentieth of the precise estimate, the nearest takes its place, and of two as near, the shorter. The first beat, the events, the missed beats and the window then follow that period.

## Limits
- If your times come from a poll or a camera's frames, set `clock_step`. Otherwise the clock itself may be reported as a rhythm.
- If events are retried, set `min_cycles` to more than the retries span. Five even tries are a rhythm by default.
- A detector keeps every event, and each answer goes over all of them. Among 10,000 events, the single answer takes a twentieth of a second, and a list of five rhythms takes a second or two.

[LIMITS.md](LIMITS.md) says how to set up for a coarse clock, when a rhythm is missed or wrong and how often, and what larger streams cost. [NOTES.md](NOTES.md) has the exact rules, and [DESIGN.md](DESIGN.md) explains the code.

## What's proved
The compiler proves these for every input.

**Events are counted correctly.** Settings are accepted exactly when they're within their limits. An event is accepted exactly when it's in range and in order, and a refused one changes nothing. The `_at` calls refuse exactly the same times. Every candidate's histogram counts each accepted event exactly once, in the bin for its phase, and every period in the range always has a candidate within about a factor of two.

**Every rhythm that you get is true of the events.**
- Its numbers come from one steady schedule, whose period is in your range. `missed` and `events_on_beat` are exact for that schedule. No beat before `first_beat` has an event, and a beat isn't called missed until its tolerance has run out.
- Its first and last filled beats are at least `min_cycles` apart. So silence can't make it old enough, though an unrelated event on one of its beats can.
- It isn't a mere fraction of a longer period. That is, at most four in five of the gaps between its filled beats are whole cycles of any one multiple of its unrounded period that's in the range.
- Its window hasn't closed, is for a beat that has no event yet, and reaches at least the tolerance on each side.

**The single answer follows from the winning schedule.** There's an answer exactly when that schedule is old enough, scores enough for `min_odds`, and isn't taken for retries. Any other schedule that was tried and holds the same events is a mere fraction, or leaves at least as many cycles empty.

**The list accounts for everything.** Its rhythms are in order. Each lists exactly the events on its beats, its runs hold exactly its missed beats, and the unrelated events are exactly the rest.

**Every call ends,** as long as memory lasts, and no sum overflows and no index is out of range.

## What's checked on every call
- A listed rhythm has two events that no other lists, at least `min_cycles` apart. One that doesn't is left out.
- A usual period fits its estimate, fills at least as many beats, and is within a twentieth of it, give or take 2^-32 of a tick. One that fails is passed over, and the step that applies them is proved to add and drop no rhythm.
- Tuning works in floats, and panics if a correction isn't a number that fits in an Int. That's the package's only panic, and only the calls that ask for rhythms can meet it. No test has reached it.

## What's only tested
None of the proofs says that a schedule is the true one, or which schedules get tried, win or get listed. They would all hold of a detector that never found a rhythm, reported a multiple of a job's period, or listed one job twice. So these are only tested:
- A rhythm that's there gets found, and its period and window are accurate. The tests include outages, late starts, moves, several events on a beat, and lone events far from the rest.
- A period wins over its multiples, and over the fractions that the proof leaves out, such as one whose extra beats have many unrelated events.
- Unrelated events are seldom called a rhythm. The scores are estimates, and they and the judging of age, retries and crowds have no proof.
- The list finds every rhythm, splits blends, and judges each rhythm's odds without the stronger ones' events and late runs. Its runs of missed beats are in order and unbroken.
- The nearest usual period is taken wherever it can be, at a centered phase. Naming one leaves the estimates alone, and the list that you get is the whole result of applying them.
- The candidates are closely spaced and follow the rhythm, and the floats in an answer agree with its whole numbers.

To check a change, run `stet prove --thorough` and then `stet test --thorough --scripts`.
