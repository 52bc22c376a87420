// Times the list of five rhythms among 10,000 events. It fails if the list is wrong, or takes ten
// seconds. Times are in seconds.

import random
import rhythm { Detector, Settings }

const periods = [7207, 10_800, 14_321, 25_200, 86_400]
const span = 200 * 86_400

fn main() -> u8 {
  var rng = random.new(1), times = List<Int>()
  for period in periods {
    for due in rng.below(period)..span by period {
      if rng.chance(0.9) { times.push(due + rng.between(-30, 30)) }
    }
  }

  while times.size < 10_000 { times.push(rng.below(span)) }

  var detector = Detector(Settings { shortest: 3600, longest: 691_200, tolerance: 60 })
  detector.add_all(times.sorted())

  start = Clock.monotonic()
  found = detector.rhythms().rhythms.map(listed => listed.rhythm.period).sorted()
  took = Clock.monotonic() - start
  Console.print("listed {found} in {took}")
  if found == periods and took < 10s { 0 } else { 1 }
}
