# Reviews

## 2027-01-08, at 32d3afc
Unless a case says otherwise, periods are 3600 to 691200, the tolerance is 60, other settings have their defaults, and times are sorted and added as a batch. H is 3600, D is 86400 and W is 604800.

I tried, through a caller that isn't committed:
- About 4,800 streams built from one known rhythm, and 2,000 timetables of one to four jobs, with jitter, missed beats and strays.
- About 5,000 small, odd streams, some at the limits of time, with and without usual periods. Their order and repeats never mattered, and they never added or removed a rhythm. Of 2,467 that I compared with trying every phase, one was denied a period that fits. Its tolerance was nearly half the period, where NOTES.md says that a phase may be left untried.
- Noise that's even, bursty, growing or on a coarse clock; 200,000 ties; a stray at time 0; daylight saving; calendar months; jobs that change period; and `add` against `add_all`.

Nothing panicked. I found two bugs.

### Bug 1. Added one at a time, a job that starts late gets a wrong period
**Input.** A year of 3000 strays, and a job that runs exactly every four hours for the last 30 days. Each time is given to `add`.
- The job is at 335D + 14400k, for k from 0 to 179.
- For the strays, start with x = 2. Then 3000 times, set x to 48271x mod 2147483647, and take x mod 365D.

**Right answer.** One rhythm of period 14400, which is what `add_all` gives for the same times. NOTES.md lets such a rhythm "go unnoticed" for a while, and lets the two calls differ "on a faint rhythm". But this one is 180 exact beats in a row, and the answer is a wrong rhythm, not none.

**What it did.** The single answer and the list both give period 100800, which is 28 hours, with 27 events. The next event is expected at 31550400, though the job is due at 31536000, and most of its runs are listed as unrelated.
- Starting from x = 1, the single answer is 129599.6. The list has that beside 14400, and with 14400 named, it has 14400 twice.
- Over x from 1 to 100, `add` gave a wrong period 70 times, no rhythm 26 times and the right one 4 times. `add_all` gave the right one every time.

### Bug 2. A job with several events on each beat is listed twice, with misses that never happened
**Input.** A nightly job on two hosts, each always within 50 of 7200 + Dk. For k from 0 to 11, their offsets from that are (40, 0), (40, −40), (−20, 20), (30, −40), (20, 50), (−10, −50), (40, 40), (−40, −40), (20, 20), (40, −50), (30, −30) and (40, 20).

**Right answer.** One daily rhythm with all 24 events and none missed. Every event is within the tolerance of one schedule. NOTES.md says that several events on one beat fill it once, and README.md that two daily jobs "within about twice the tolerance of each other" are one rhythm.

**What it did.** It lists period 86398.8 with 20 events, and also period 172796.7 with 7 events and 1 of 6 missed. With D named, the single answer is right, but the list has 86398.8, and D with 4 of 12 missed.
- The simplest case is 7165 + Dk and 7235 + Dk, for k from 0 to 29. That's two rhythms, and the single answer has just 30 of the 60 events. Two such jobs are split as soon as they're 61 apart.
- Over 60 nights, with each host's jitter even within ±45, two hosts were listed more than once in 15 trials of 100, five in 73, and ten in all 100. Within ±30, none was.

### For the owner to decide
These follow the ticket, README.md or NOTES.md, but could hurt a user.
1. **Should a usual period have to be close to the estimate?** This is the open question in NOTES.md, and it reaches further than that says. The strays needn't be at the job's time, and there needn't be any. I'd say yes.
   - With H, D and W named, a job every two days, at 2Dk for k from 0 to 11, with strays at 5H and 7D + 11H, is hourly with 515 of 529 missed. With none named, it's right.
   - With those named, random strays made 30 runs of that job hourly in 125 trials of 200, at five strays a day. One stray a day made 12 runs of a fortnightly job hourly in 129 of 200, with periods up to 40D.
   - In days, with periods 7 to 400 and a tolerance of 3, take the first of each month from 2020 to 2022. With 7 and 30 named, that's weekly with 118 of 154 missed. With none named, it's 30.417 with none missed.
2. **Should a stray from before a job began be its first beat?** In bug 1's stream as a batch, the job never misses a run, but has 1936 of 2145 missed. Its first beat is a stray from 327 days before it began.
3. **Should a job that changes period be listed twice, as one that's moved is?** Ten days of hourly runs from 0, and then 60 daily ones from 10D, are listed as only daily. That leaves 230 exact hourly runs unrelated, though the single answer is hourly. And after 365 daily runs, three days of hourly ones are still daily with none missed, so a job that has run away isn't seen.
4. **Should jobs on one grid be split into phases that are nobody's period?** A job every 2H from 0 and one every 6H from H, over 30 days, are listed as four jobs of period 6H, even with 2H and 6H named. Of 2,000 timetables on round hours or five minutes, 74 weren't listed with the periods that they were built from, mostly for this reason or because two jobs merged.
5. **Should a job that's faster than `shortest` be listed once for each phase?** A heartbeat each minute for 30 days, with jitter of 2 and a tolerance of 5, is 60 hourly rhythms, and listing them took 38 s. With `clock_step` at 60, it's no rhythm, in 0.2 s.

## 2027-01-08, at ad038f0
The settings and letters are as in the review above, whose two bugs I didn't try again.

I tried, through a caller that isn't committed:
- 2,500 streams of one rhythm, with periods from 3 to 10^15 and tolerances from 0. None got a wrong period.
- 1,500 streams in seconds, from a Unix time, and in milliseconds. The single answers agreed, but for three that were found in just one of the units.
- Tolerances up to half the period, 99 beats in 100 missed, long-tailed jitter, drift, periods that cross, extreme `min_cycles` and `min_odds`, and whether the next event lands in its window.
- Jobs that are moved up to four times, timetables of 2 to 100 nightly jobs, retried jobs, and noise that keeps office hours.

Nothing panicked. I found four more bugs.

### Bug 3. An hourly job that's moved by half an hour has no rhythm at all
**Input.** A month of runs on the hour, at Hk for k from 0 to 719, and then a month at half past, at Hk + 1800 for k from 720 to 1439.

**Right answer.** An hourly single answer, and two hourly rhythms in the list. README.md says that "a job that was moved is listed twice", and NOTES.md that a rhythm that has stopped is still reported. That's what the program gives if just the last run is a second late, or if `shortest` is 600.

**What it did.** There's no single answer and no listed rhythm, and all 1440 events are unrelated, though the first month alone is hourly. It's the same with `add`, and with H named.
- With 30 runs on each side, a move of 12, 15, 20, 24, 30, 36, 40, 45 or 48 minutes loses the job altogether. With 100, a move of 20, 30 or 40 does.
- NOTES.md says that a step which divides every gap is taken for the clock's, so the owner may see this as that rule's cost. But it also happens where the stream has no such step. Add a job at 7 + 4111k, for k from 0 to 1259, and only that one is listed.

### Bug 4. Three nightly jobs are listed as seven, and six of them as every three days
**Input.** Jobs at 01:45, 03:15 and 21:15, which are 6300 + Dk, 11700 + Dk and 76500 + Dk, for k from 0 to 99.

**Right answer.** Three daily rhythms, each with 100 events, as there are three after 60 days. README.md says that up to seven jobs that share a period are listed in place of their blend. Unlike in question 4 above, these all have the same period.

**What it did.** The first job is daily, and each of the others is three rhythms of period 259200. It's the same with D named, and after 365 days.
- Add jobs at 07:45, 21:45, 22:30 and 23:00, and go on for 365 days. The list then has 11 rhythms, and 486 exact runs are unrelated.
- It's rare. Five jobs on random quarter hours, over a year, were listed wrongly in 2 trials of 300, and in 3 with jitter of 20.

### Bug 5. An exact job that's moved gets a period it never had, and misses that never happened
**Input.** 100 hourly runs on the hour, 100 at 42 minutes past, and 100 at 5 past. That's Hk + m for k from 0 to 299, where m is 0, 2520 and 300 in turn.

**Right answer.** Three rhythms of period 3600, each with 100 events, and none unrelated. README.md only warns of a slightly wrong period for "a job with jitter that moves by only a few tolerances". This one has no jitter, and moves by 18 minutes or more each time, though it ends five tolerances from where it began.

**What it did.** The single answer is 3601.385, with 170 events. The list has that and one hourly rhythm, and 30 punctual runs are unrelated. Naming H changes nothing.
- With 400 runs, where m is 0, 600, 900 and 3300, the single answer is 7198, which is two hours. The list has two rhythms of about 7198, and two of 3600.
- One move can do it. With `shortest` at 600, and 200 runs where m is 0 and 1080, the single answer is 3598.8. Naming H does mend that one.
- Take five spells of 100 runs, at random minutes that are at least five apart, with H named. The list had a period other than H in 102 trials of 200, and in 135 with jitter of 20.

### Bug 6. Random events in office hours are listed as dozens of rhythms
**Input.** 50 random events a day between 09:00 and 17:00, for 365 days, and no job. Start with x = 1. For each day d from 0, 50 times, set x to 48271x mod 2147483647, and take Dd + 9H + (x mod 8H).

**Right answer.** No rhythm, since no event keeps a time. Rule 7 in NOTES.md says that unrelated events are hardly ever called one, and README.md puts that at about 1 stream in 1000. An owner might accept one daily rhythm, but not many at periods that aren't a day.

**What it did.** It lists 23 rhythms, with periods from 86355 to 86461. The single answer is 86369, with 282 of 365 missed and a window of ±82. With `min_odds` at a million, it still lists 20.
- Over x from 1 to 40, there was a single answer every time, and never when the events were spread over all 24 hours. At just 10 events a day, there was one 12 times.
- At 200 a day, it lists 99 rhythms, and takes 113 s.

### For the owner to decide
6. **Should the caller be able to say that the clock is fine?** NOTES.md guesses a step from the gaps "whatever `clock_step` is", so no setting turns the guess off. But a scheduler's exact times on round minutes look just like a coarse clock's. With `shortest` at 600, take 24 hourly runs each at 0, 42 and 12 minutes past. They have no single answer, and the second day's runs are unrelated. I'd say yes.
7. **Should a short, steady run stand out among a long history of strays?** README.md says that a rhythm has to stand out, and it's judged over the whole stream. So 30 four-hourly runs in a row, with jitter of 20, among 3000 strays over a year, were found in only 4 batches of 20, though only about 40 strays fall in those five days.
