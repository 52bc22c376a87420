# Limits
This page says when an answer may be missing or wrong, what you can do about it, and what answers cost. The rates come from trials on generated streams, and aren't promises.

## A coarse clock
Set `clock_step` if your times come from a clock that moves by more than a tick at once, such as a poll or a camera's frames. It's 60 for a poll each minute in seconds, and 17 for 60 frames a second in milliseconds. Lining up with that clock is then no evidence of a rhythm, even if the times are up to two ticks off its steps. So a real rhythm may need a few more beats.

The setting moves no time, and doesn't widen the tolerance. The clock can put an event anywhere in a step, so give a tolerance of half a step, plus the events' own jitter, plus how far the times stray from the steps, plus a tick for rounding. A smaller one only suits a job that always falls on the same step of its cycle, as a nightly job does with a poll each minute.

If you don't set it, the step is only noticed when every gap is an exact multiple of it. Otherwise the clock itself is likely to be reported, as a rhythm with most of its beats missed, and it can displace a real one. And even if the step is noticed, a job that slips by one step now and then may be taken for one that was moved.

## Retries
Groups of events that each span fewer than `min_cycles` cycles are only a rhythm if they line up with each other, at odds of `min_odds` against chance. Two such groups are hardly ever enough, since some period joins any two. It takes about three exact groups, or four or five with jitter. Set `min_cycles` to more than your retries span, since five even tries are a rhythm by default.

The tests allow one false alarm in 20 for retries. A few groups that are crowded within 50 of their gaps get about one in 10.

## Office hours
Events that only crowd into the same hours, every day or on weekdays, are unrelated. A beat that's inside such a crowd is judged against the time just beside it, so at most one such stream in 20 gets a rhythm, and a job in or outside those hours is still found.
- **The hours have to be about 30 times the tolerance,** which is half an hour at 60 seconds. Fewer are taken for a beat: 20 minutes sometimes were, and 15 usually. A thin crowd, of a few hundred events in all or fewer, needs four times as long, which is two hours.
- **A job still has to stand out.** Among 25 events a day in eight hours, two weeks of an exact daily job in those hours were always found. A weekly one with jitter was found half the time after six months, and an exact one 9 times in 10 after a year.
- **A young weekly job after hours** may get half its period, if the beats in between are in busy hours. Ten runs among 80 events a day did in 1 trial of 10.

## Faint and broken rhythms
- `min_odds` is an estimate, and asking after every event gives chance more tries. It doesn't hold for a coarse clock whose step is neither given nor noticed.
- Where a rhythm was barely visible, up to one trial in twenty gave a wrong period, often a multiple or a fraction of the true one.
- A rhythm has to stand out among the unrelated events, in the list as for the single answer. Among some 70 of them for each beat, two rhythms of five were missed.
- A short run may go unseen in a long history of strays.
- A stray from before a job began may be its first beat, with every beat in between counted as missed.
- If outages last some hundreds of times as long as the runs between them, their cycles may be miscounted. Very short runs among as many strays may go unnoticed, and now and then get a wrong period.
- Once a fifth of the gaps between filled beats aren't whole periods, you may get a fraction of the period. A restart makes one odd gap and a stray between two beats makes two, so one stray exactly halfway can halve a rhythm of six beats, though never one of eleven or more. The single answer for a job on Monday, Wednesday and Friday is daily.

## Several jobs
- Two to five jobs over 60 days, each daily or with a period of 4 to 48 hours, were listed exactly in 99 trials of 100. They had jitter of half the tolerance, a tenth of their beats missed, and a stray a day.
- Eight or more jobs on one grid stay a blend, so a job on each of eight office hours is hourly. Two daily jobs that are 12 hours apart are one rhythm, as are two that are within twice the tolerance of each other. Jobs that share a period also stay a blend if they were away for over half of their beats, as when both were moved and then moved back.
- Beats that are missed at random can leave one phase nearly empty, and the job is then split. With half of them missed, that was 2 or 3 of those jobs in 100, and 7 in 100 of the slowest, which have just 30 beats.
- Now and then, nightly jobs are each listed as several of a longer period, such as three of three days. So are jobs of different periods on one grid: one every two hours and one every six may be four of six hours.
- A job that's faster than `shortest` is listed once for each phase, so a heartbeat each minute may be 60 hourly rhythms.
- A rhythm isn't listed if it would leave a stronger one no events of its own. So 20 extra hourly runs of a nightly job are unrelated events.

## Jobs that change
- A job that changes its period may be listed at just one of them.
- A move of under about five times a job's jitter can look like drift, and give one slightly wrong period or leave some runs unrelated. With jitter of ±20 and a tolerance of 60, a move of 90 did in half of the trials, and one of 150 in none. Three or more moves also count as drift, if one schedule holds every run.
- A spell of under 20 runs may be too short to tell. It takes 28 if the move is half the period and the times are exact, since they then look like a clock's steps. Spells of 30 to 50 runs with jitter of half the tolerance are still merged now and then, if there are many.

## Usual periods
One event can keep a usual period from fitting, even an unrelated one that happens to fill a beat of the estimate. And a clock that really drifts goes back to its estimate, once it has drifted by over twice the tolerance.

## Time and memory
A detector keeps every time, and about 0.5 MB for each doubling in the range of periods. bench/main.stet gave these figures for periods from 10 seconds to an hour:

| Events | `add_all` | `add`, in total | One `rhythm()` |
|-|-|-|-|
| 100 | 5 ms | 14 ms | 3 ms |
| 10,000 | 0.3 s | 0.8 s | 55 ms |
| 100,000 | 3.4 s | 9 s | 0.7 s |

Most calls of `add` take microseconds, but one that replaces the candidates takes as long as `add_all` would for the whole stream. A million events took under two minutes and 750 MB.

Each call of `rhythms` searches afresh, and takes about as long as `add_all` for each rhythm that it finds or sets aside. With periods from an hour to eight days, five rhythms took under 2 s among 10,000 events (bench/list.stet), and 36 s among 200,000. A range of a million to one takes three or four times as long.

Even 700,000 usual periods added only about 50 ms to a single answer among 10,000 events.
