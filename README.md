# rhythm
A Stet package that finds the period and phase behind a stream of event times, such as a recurring payment, a scheduled job or a blinking beacon. It tolerates jitter, missed beats and unrelated events, and can list every rhythm in a stream that has several.

Add it to your project with `stet add PATH/TO/THIS/FOLDER local/rhythm`.

```stet
import local/rhythm { Detector, Settings }

fn main() {
  var detector = Detector(Settings { shortest: 100, longest: 5000, tolerance: 5 })

  // The beat at 4000 is missing, and 2417 and 5630 have nothing to do with it.
  for time in [0, 1002, 1999, 2417, 3001, 4998, 5630, 6000, 7001] { detector.add(time) }

  if detector.rhythm() is some(found) {
    Console.print("every {found.period}, with {found.missed_share()} of the beats missed")
    Console.print("next between {found.next.earliest} and {found.next.latest}")
  }
}
```
```text
every 1000, with 0.125 of the beats missed
next between 7990 and 8008
```
demo/main.stet is a longer example, which watches a backup job.

## Using it
Time is a whole number of ticks, less than 2^62 from zero. A tick can be a nanosecond or a day, as long as the settings and the events agree. The true period needn't be a whole number of them.

| Setting | Meaning |
|-|-|
| `shortest`, `longest` | The range of periods to look in, from 2 to 2^60 ticks. |
| `tolerance` | How early or late an event may be. It has to be under half of `shortest`. |
| `min_cycles` | The full cycles that a rhythm's events have to span before it's claimed. The default is 4. |
| `min_odds` | The odds needed against unrelated events doing as well. The default is 1000, for about one false alarm in 1000 streams or fewer. Asking after every event gives chance more tries. |
| `clock_step` | The ticks from one reading of the clock to the next, rounded up. It has to be at least 1, which is the default, and less than `shortest`. |
| `usual_periods` | Periods to report exactly, wherever one fits. Each has to be at least 2, and their order and repeats don't matter. There are none by default. |

| Call | What it does |
|-|-|
| `Detector(settings)` | Makes a detector, or fails with `BadSettings`. |
| `add(time)` | Adds an event. It fails with a `Refusal` if the time is out of range or before the previous event. |
| `add_all(times)` | Adds a sorted batch, faster. If one time is refused, none is added. |
| `rhythm()` | Returns the best rhythm as of the latest event, or none if there's no convincing one yet. |
| `rhythm_at(now)` | The same at a later time, so that beats which passed in silence count as missed. |
| `rhythms()`, `rhythms_at(now)` | Lists every rhythm, with its events and missed beats, and the unrelated events. Both `_at` calls refuse a time that `add` would. |
| `candidates()` | Returns each candidate's period and histogram, for plotting. |

| In a `Rhythm` | Meaning |
|-|-|
| `period`, `precise_period` | The period to the nearest tick, and as a float. |
| `first_beat` | When the first beat that had an event was due, which gives the phase. |
| `next` | The `earliest`, `expected` and `latest` time for the next event. The window is the tolerance plus the estimate's own error. |
| `beats`, `missed`, `missed_share()` | The beats since the first, and those that had no event. |
| `events_on_beat` | How many events were within the tolerance of a beat. |

### Several rhythms
The single answer for two nightly jobs may be a blend, such as "every 3 hours, mostly missed". The list tells them apart.

```stet
import local/rhythm { Detector, Settings }

fn main() {
  var times: List<Int> = [40_000]
  for night in 0..30 {
    if night != 10 and night != 11 { times.push(86_400 * night + 7200) }
    times.push(86_400 * night + 18_000)
  }

  var detector = Detector(Settings { shortest: 3600, longest: 691_200, tolerance: 60 })
  detector.add_all(times.sorted())

  listing = detector.rhythms()
  for listed in listing.rhythms {
    rhythm = listed.rhythm
    Console.print("every {rhythm.period} from {rhythm.first_beat}: {listed.events.size} events")
    for run in listed.missed_runs { Console.print("  missed {run.count} from {run.first_due}") }
  }

  Console.print("unrelated: {listing.unrelated}")
}
```
```text
every 86400 from 7200: 28 events
  missed 2 from 871200
every 86400 from 18000: 30 events
unrelated: [40000]
```

Rhythms come in order of first beat, and then of period. Events and runs are oldest first, and repeated times are kept.
- **Shared events.** An event on the beats of two rhythms fills both, and both list it. But each has to meet the odds without the stronger ones' events, and its unshared events have to span `min_cycles`.
- **Jobs that share a period** are listed in place of their blend, if there are at most seven, each fills over half of its beats and is a rhythm by itself, and the blend's other beats are at most a fifth filled. So a weekday job is five weekly rhythms, once each is old enough, and if a week is in the range.
- **A late run isn't a second job.** An event within three times the tolerance of a beat that a stronger rhythm missed is no evidence for a weaker one. The beat is still missed. But 20 such runs in a row are the job at a new time.
- **A young rhythm** isn't listed, and doesn't hide the others. One that has stopped ends in a run of missed beats.
- **A job that was moved** is listed once for each time that it has kept, at its own period. Times that are all within the tolerance of one schedule are one rhythm.
- **A job with several events on each beat,** as from several hosts, is one rhythm with all of them, if they're all within the tolerance of one schedule. So is the single answer. It takes at least two beats that have several, and more than strays would account for.

The list has these limits:
- Eight or more jobs on one grid stay a blend, so a job on each of eight office hours is hourly. Two daily jobs that are 12 hours apart are one rhythm, as are two that are within twice the tolerance of each other. Jobs that share a period also stay a blend if they were away for over half of their beats, as when both were moved and then moved back.
- Two to five jobs over 60 days, each daily or with a period of 4 to 48 hours, were listed exactly in 99 trials of 100. They had jitter of half the tolerance, a tenth of their beats missed, and a stray a day.
- Beats that are missed at random can leave one phase nearly empty, and the job is then split. With half of them missed, that was 2 or 3 of those jobs in 100, and 7 in 100 of the slowest, which have just 30 beats.
- Now and then, nightly jobs are each listed as several of a longer period, such as three of three days. So are jobs of different periods on one grid: one every two hours and one every six may be four of six hours.
- A stray from before a job began may be its first beat, with every beat in between counted as missed.
- A job that changes its period may be listed at just one of them.
- A job that's faster than `shortest` is listed once for each phase, so a heartbeat each minute may be 60 hourly rhythms.
- A short run may go unseen in a long history of strays.
- A move of under about five times a job's jitter can look like drift, and give one slightly wrong period or leave some runs unrelated. With jitter of ±20 and a tolerance of 60, a move of 90 did in half of the trials, and one of 150 in none. Three or more moves also count as drift, if one schedule holds every run.
- A spell of under 20 runs may be too short to tell. It takes 28 if the move is half the period and the times are exact, since they then look like a clock's steps. Spells of 30 to 50 runs with jitter of half the tolerance are still merged now and then, if there are many.
- A rhythm isn't listed if it would leave a stronger one no events of its own. So 20 extra hourly runs of a nightly job are unrelated events.
- A rhythm has to stand out among the unrelated events, as it does for the single answer. Among some 70 of them for each beat, two rhythms of five were missed.
- Each call searches afresh, and takes about as long as `add_all` for each rhythm that it finds or sets aside. With periods from an hour to eight days, five rhythms took under 2 s among 10,000 events (bench/list.stet), and 36 s among 200,000. A range of a million to one takes three or four times as long.

### Usual periods
A period is estimated from the events, so a weekly job with jitter often comes out a few seconds off. Name the periods in your timetable to get them exactly.

```stet
import local/rhythm { Detector, Settings }

fn main() {
  times = List.filled_by(12, week => 32_378 + 604_804 * week)
  plain = Settings { shortest: 3600, longest: 691_200, tolerance: 60 }
  named = Settings { ..plain, usual_periods: [86_400, 604_800] }

  for settings in [plain, named] {
    var detector = Detector(settings)
    detector.add_all(times)
    if detector.rhythm() is some(found) {
      Console.print("every {found.period} from {found.first_beat}, next at {found.next.expected}")
    }
  }
}
```
```text
every 604804 from 32378, next at 7290026
every 604800 from 32400, next at 7290000
```

A usual period *fits* a rhythm if, at some phase, it has a beat within the tolerance of an event from each of the rhythm's filled beats. Of those that fit and are within a twentieth of the precise estimate, the nearest takes its place, and of two as near, the shorter. `period` and `precise_period` are then exactly that, the phase is centered on those events, or on more of the rhythm's if it can hold them, and the first beat, the events, the missed beats and the window follow. This goes for the single answer and for the list.
- **Naming a period is no evidence.** It never adds a rhythm or takes one away.
- **One that fits is passed over** if it's outside the range, is over a twentieth from the estimate, is a fraction of the rhythm, fills fewer beats or spans under `min_cycles`. In the list, it also has to leave every rhythm enough cycles of its own.
- **One event can keep it from fitting,** even an unrelated one that happens to fill a beat of the estimate. And a clock that really drifts goes back to its estimate, once it has drifted by over twice the tolerance.

### Office hours
Events that only crowd into the same hours, every day or on weekdays, are unrelated. A beat that's inside such a crowd is judged against the time just beside it, so at most one such stream in 20 gets a rhythm, and a job in or outside those hours is still found.
- **The hours have to be about 30 times the tolerance,** which is half an hour at 60 seconds. Fewer are taken for a beat: 20 minutes sometimes were, and 15 usually. A thin crowd, of a few hundred events in all or fewer, needs four times as long, which is two hours.
- **A job still has to stand out.** Among 25 events a day in eight hours, two weeks of an exact daily job in those hours were always found. A weekly one with jitter was found half the time after six months, and an exact one 9 times in 10 after a year.
- **A young weekly job after hours** may get half its period, if the beats in between are in busy hours. Ten runs among 80 events a day did in 1 trial of 10.

### A coarse clock
Set `clock_step` if your times come from a clock that moves by more than a tick at once, such as a poll or a camera's frames. It's 60 for a poll each minute in seconds, and 17 for 60 frames a second in milliseconds. Lining up with that clock is then no evidence of a rhythm, even if the times are up to two ticks off its steps. So a real rhythm may need a few more beats.

The setting moves no time, and doesn't widen the tolerance. The clock can put an event anywhere in a step, so give a tolerance of half a step, plus the events' own jitter, plus how far the times stray from the steps, plus a tick for rounding. A smaller one only suits a job that always falls on the same step of its cycle, as a nightly job does with a poll each minute.

If you don't set it, the step is only noticed when every gap is an exact multiple of it. Otherwise the clock itself is likely to be reported, as a rhythm with most of its beats missed, and it can displace a real one. And even if the step is noticed, a job that slips by one step now and then may be taken for one that was moved.

### Retries
Groups of events that each span fewer than `min_cycles` cycles are only a rhythm if they line up with each other, at odds of `min_odds` against chance. Two such groups are hardly ever enough, since some period joins any two. It takes about three exact groups, or four or five with jitter. Set `min_cycles` to more than your retries span, since five even tries are a rhythm by default.

## How it works
Each candidate period has a histogram of 64 phases, and every event is added to all of them. There are about 500 candidates to an octave at first. When a stream grows too long for their spacing, finer ones replace them around the best, and all the events are folded onto those.

The highest peaks are tuned against the event times, and scored by how many cycles they fill and how tightly, compared with chance. A straggler, which is a lone event far from the others, is left out of both steps, since a tiny change of period would put a beat on it wherever it was. A rhythm that comes in runs is also tuned from its longest one, even if that's just two beats, to the period that carries it across the outages to the most events.

A beat is taken to be easier to fill if the time beside it is crowded, and a schedule's longest steady spell may be scored apart from its other beats. The leader's multiples and its likeliest fraction are tried too. If no score is beyond doubt, so are a crowd's multiples, and the best schedule of the few events that are far from any other.

The top score wins, unless a shorter period holds all of its events and enough others in between. If several schedules hold the same events, as a period and its half do, the one with the fewest empty cycles wins.

A restart or a stray can make a fraction of the period win, by lying on its extra beats. So if more than four in five of the gaps between the winner's filled beats are whole cycles of one multiple that's in the range, the longest such multiple stands in its place, at its phase with the most evidence. It has to meet `min_cycles` and `min_odds` itself. Four in five is also the limit: once a fifth of the gaps are odd, you may get the fraction. A restart makes one odd gap and a stray between two beats makes two, so one stray exactly halfway can still halve a rhythm of six beats, though never one of eleven or more. And a job on Monday, Wednesday and Friday is reported as daily.

A winner that's tilted to cut across a moved job's spells gives way to the longest spell's own schedule. And if its beats have several events each, it's shifted to hold them all.

The list takes the winner, splits it if it's a blend, sets its events aside, and folds the rest again, until nothing meets the odds. If the winner is only retries, just the first try of each group is kept. To find a blend's jobs it tries every multiple up to 256 times the period, and beyond that the 32 commonest distances between its events.

Usual periods are tried last, on the rhythms that were found without them. Even 700,000 of them added only about 50 ms to a single answer among 10,000 events.

A detector keeps every time, and about 0.5 MB for each octave. bench/main.stet gave these figures for periods from 10 seconds to an hour:

| Events | `add_all` | `add`, in total | One `rhythm()` |
|-|-|-|-|
| 100 | 5 ms | 14 ms | 3 ms |
| 10,000 | 0.3 s | 0.8 s | 55 ms |
| 100,000 | 3.4 s | 9 s | 0.7 s |

Most calls of `add` take microseconds, but one that replaces the candidates takes as long as `add_all` would for the whole stream. A million events took under two minutes and 750 MB.

## What's proved
The events:
- Settings are accepted exactly when they're within the limits above. An event is accepted exactly when it's in range and in order, and a refused one changes nothing.
- Every candidate's histogram counts each accepted event exactly once, in the bin for its phase.
- Every period in the range always has a candidate within about a factor of two of it, however long the stream.

Every rhythm that you get, as the single answer or in the list:
- Its `period`, `precise_period`, `first_beat` and `next.expected` come from one steady schedule. That schedule's period and `period` are both in the range that you asked for.
- `missed` and `events_on_beat` are exact for that schedule. No beat before `first_beat` has an event, and a beat isn't called missed until its tolerance has run out.
- Its first and last filled beats are at least `min_cycles` apart. So silence can't make it old enough, though an unrelated event on one of its beats can.
- It isn't a mere fraction of a longer period in the range. That is, at most four in five of the gaps between its filled beats are whole cycles of any one multiple of its unrounded period that's in the range.
- The window for the next event hasn't closed, is for a beat that has no event yet, and reaches at least the tolerance on each side. How much wider it gets is only tested.

The single answer, from `rhythm` or `rhythm_at`:
- There's an answer exactly when the *estimate*, which is the schedule that won or the one that stands in for it, is old enough without its stragglers, scores at least the logarithm of `min_odds`, and isn't taken for retries. The scores, and which events are stragglers or retries, are only tested.
- If another schedule that was tried holds the same events as the estimate, and isn't a mere fraction, it leaves at least as many cycles empty.
- The answer is the estimate, or else has exactly a usual period that fits it, fills at least as many beats, and is within a twentieth of it, give or take 2^-32 of a tick. That's checked on every call, and a period that fails is passed over.

The list, from `rhythms` or `rhythms_at`:
- Its rhythms are in order of first beat, and then of period.
- A rhythm lists exactly the events on its schedule's beats, and the unrelated events are exactly those that no rhythm lists. Both keep the stream's order and its repeats.
- A rhythm's runs hold exactly its beats that have no event, from the first beat up to the next. That the runs are in order and unbroken is only tested.
- Each rhythm has two events that no other lists, whose beats are at least `min_cycles` apart. This is checked on every call, and a rhythm that would break it is left out.
- The step that applies usual periods adds and drops no rhythm, and each one keeps its estimate or gets a usual period that fits, as above. That the list you get is that step's whole result, for the periods that you named, is only tested.
- `rhythms_at` refuses exactly the times that `add` would.

None of this proves that a schedule is the true one. Never finding a rhythm would meet these rules, and so would reporting a multiple of a job's period, or listing one job twice. Which schedules get tried, which wins and which get listed is only tested.

Every call, as long as memory lasts:
- It ends, no sum overflows and no index is out of range, even at the limits of time.
- Making a detector, adding events and listing the candidates never panic. `rhythm`, `rhythms` and their `_at` forms can only panic at the one check below.

## What's checked at run time
Tuning works out its corrections in floats, and `to_fine` panics if one isn't a number that fits in an Int. That's the one call of `panic` that `stet add` mentions. No test has reached it, including thousands of generated streams at the limits of time and of the settings.

## What's only tested
- That a rhythm which is there gets found, and how accurate its period and window are. On streams where the rhythm was barely visible, up to one trial in twenty gave a wrong period, often a multiple or a fraction of the true one.
- That a period wins over a multiple whose share of the events clusters more tightly.
- That the multiple which stands in for a fraction is the longest, and at its best phase.
- That a job which starts late isn't given a multiple of its period, when its events are added singly.
- That each spell of a moved job is listed once, at the job's own period, and that a job's several events on a beat are kept together.
- That a straggler neither bends a rhythm nor makes it old enough.
- That a rhythm is followed across its outages, even when it's seen two beats at a time. Where they last some hundreds of times as long as its runs, their cycles may be miscounted. Very short runs among as many strays may go unnoticed, and now and then get a wrong period.
- That a period wins over a fraction in the cases that the proof leaves out: when unrelated events on the fraction's beats make a fifth of its gaps or more, when the fraction has gained or lost a beat in an outage, or when the period is at the very end of the range, and the fraction's exact multiple is just outside it.
- That unrelated events are seldom called a rhythm. `min_odds` is an estimate, which is checked against odds that were worked out by hand, and on thousands of random streams. For office hours the tests allow one false alarm in 20. It doesn't hold for a coarse clock whose step is neither given nor noticed. For retries it's looser: the tests allow one false alarm in 20, and a few groups that are crowded within 50 of their gaps get about one in 10.
- That the list finds every rhythm, judges each one's odds without the stronger ones' events and late runs, leaves out young ones and their fractions, and lists noise, retries and coarse clocks about as seldom as the single answer does. The choice of a blend's phases is compared with a slow model.
- That a usual period is taken wherever it can be, that it's the nearest, and that its phase is centered. Those are compared with a slow model that tries every phase. Also that it keeps all of a job's events, that naming periods leaves the estimates alone, and that a straggler doesn't make a usual period old enough.
- That the first candidates are closely spaced, and that the finer ones follow the rhythm.
- The conversions to floats: that `precise_period` is still in the range and next to `period`, that a candidate's `period` is the one that it was folded at, and `missed_share()`.
