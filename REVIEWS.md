# Reviews

## 2027-01-08, at 32d3afc
Unless a case says otherwise, periods are 3600 to 691200, the tolerance is 60, other settings have their defaults, and times are sorted and added as a batch. H is 3600, D is 86400 and W is 604800.

I tried, through a caller that isn't committed:
- About 4,800 streams built from one known rhythm, and 2,000 timetables of one to four jobs, with jitter, missed beats and strays.
- About 5,000 small, odd streams, some at the limits of time, with and without usual periods. Their order and repeats never mattered, and they never added or removed a rhythm. Of 2,467 that I compared with trying every phase, one was denied a period that fits. Its tolerance was nearly half the period, where NOTES.md says that a phase may be left untried.
- Noise that's even, bursty, growing or on a coarse clock; 200,000 ties; a stray at time 0; daylight saving; calendar months; jobs that change period; and `add` against `add_all`.

Nothing panicked. I found two bugs.

### Bug 1. Added one at a time, a job that starts late gets a wrong period
**Input.** A year of 3000 strays, and a job that runs exactly every four hours for the last 30 days. Each time is given to `add`.
- The job is at 335D + 14400k, for k from 0 to 179.
- For the strays, start with x = 2. Then 3000 times, set x to 48271x mod 2147483647, and take x mod 365D.

**Right answer.** One rhythm of period 14400, which is what `add_all` gives for the same times. NOTES.md lets such a rhythm "go unnoticed" for a while, and lets the two calls differ "on a faint rhythm". But this one is 180 exact beats in a row, and the answer is a wrong rhythm, not none.

**What it did.** The single answer and the list both give period 100800, which is 28 hours, with 27 events. The next event is expected at 31550400, though the job is due at 31536000, and most of its runs are listed as unrelated.
- Starting from x = 1, the single answer is 129599.6. The list has that beside 14400, and with 14400 named, it has 14400 twice.
- Over x from 1 to 100, `add` gave a wrong period 70 times, no rhythm 26 times and the right one 4 times. `add_all` gave the right one every time.

### Bug 2. A job with several events on each beat is listed twice, with misses that never happened
**Input.** A nightly job on two hosts, each always within 50 of 7200 + Dk. For k from 0 to 11, their offsets from that are (40, 0), (40, −40), (−20, 20), (30, −40), (20, 50), (−10, −50), (40, 40), (−40, −40), (20, 20), (40, −50), (30, −30) and (40, 20).

**Right answer.** One daily rhythm with all 24 events and none missed. Every event is within the tolerance of one schedule. NOTES.md says that several events on one beat fill it once, and README.md that two daily jobs "within about twice the tolerance of each other" are one rhythm.

**What it did.** It lists period 86398.8 with 20 events, and also period 172796.7 with 7 events and 1 of 6 missed. With D named, the single answer is right, but the list has 86398.8, and D with 4 of 12 missed.
- The simplest case is 7165 + Dk and 7235 + Dk, for k from 0 to 29. That's two rhythms, and the single answer has just 30 of the 60 events. Two such jobs are split as soon as they're 61 apart.
- Over 60 nights, with each host's jitter even within ±45, two hosts were listed more than once in 15 trials of 100, five in 73, and ten in all 100. Within ±30, none was.

### For the owner to decide
These follow the ticket, README.md or NOTES.md, but could hurt a user.
1. **Should a usual period have to be close to the estimate?** This is the open question in NOTES.md, and it reaches further than that says. The strays needn't be at the job's time, and there needn't be any. I'd say yes.
   - With H, D and W named, a job every two days, at 2Dk for k from 0 to 11, with strays at 5H and 7D + 11H, is hourly with 515 of 529 missed. With none named, it's right.
   - With those named, random strays made 30 runs of that job hourly in 125 trials of 200, at five strays a day. One stray a day made 12 runs of a fortnightly job hourly in 129 of 200, with periods up to 40D.
   - In days, with periods 7 to 400 and a tolerance of 3, take the first of each month from 2020 to 2022. With 7 and 30 named, that's weekly with 118 of 154 missed. With none named, it's 30.417 with none missed.
2. **Should a stray from before a job began be its first beat?** In bug 1's stream as a batch, the job never misses a run, but has 1936 of 2145 missed. Its first beat is a stray from 327 days before it began.
3. **Should a job that changes period be listed twice, as one that's moved is?** Ten days of hourly runs from 0, and then 60 daily ones from 10D, are listed as only daily. That leaves 230 exact hourly runs unrelated, though the single answer is hourly. And after 365 daily runs, three days of hourly ones are still daily with none missed, so a job that has run away isn't seen.
4. **Should jobs on one grid be split into phases that are nobody's period?** A job every 2H from 0 and one every 6H from H, over 30 days, are listed as four jobs of period 6H, even with 2H and 6H named. Of 2,000 timetables on round hours or five minutes, 74 weren't listed with the periods that they were built from, mostly for this reason or because two jobs merged.
5. **Should a job that's faster than `shortest` be listed once for each phase?** A heartbeat each minute for 30 days, with jitter of 2 and a tolerance of 5, is 60 hourly rhythms, and listing them took 38 s. With `clock_step` at 60, it's no rhythm, in 0.2 s.
