// Watches a server's log for a backup job. The job runs every six hours or so and sometimes fails
// to start, and people also run it by hand. Times are seconds since the log began.

import rhythm { Detector, Rhythm, Settings }

const minute = 60
const hour = 60 * minute

const starts = [
  7_214, 28_771, 39_305, 50_443, 71_962, 93_628, 101_870, 136_779, 158_431, 163_002, 180_017,
  201_566, 244_835, 266_392,
]

fn clock(seconds: Int) -> Text {
  day = seconds / (24 * hour) + 1
  "day {day} at {(seconds / hour % 24).zero_pad(2)}:{(seconds / minute % 60).zero_pad(2)}"
}

fn summary(rhythm: Rhythm) -> Text {
  hours = (rhythm.precise_period / F64(hour)).to_fixed(1)
  "every {hours} h, missed {rhythm.missed} of {rhythm.beats}, next on {clock(rhythm.next.expected)}"
}

fn main() {
  var detector = Detector(Settings { shortest: hour, longest: 24 * hour, tolerance: minute })
  for time in starts {
    detector.add(time)
    Console.print(
      "{clock(time)}  {detector.rhythm().map(rhythm => summary(rhythm)) else "no rhythm yet"}"
    )
  }

  // The log goes quiet, and the beats that go by count as missed.
  now = 90 * hour
  if detector.rhythm_at(now) is some(rhythm) { Console.print("{clock(now)}  {summary(rhythm)}") }
}
