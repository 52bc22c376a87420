// Times a detector on a job that runs about once a minute, among as many unrelated events. Times
// are in milliseconds. The argument is the number of events.

import random
import rhythm { Detector, Settings }

const settings = Settings { shortest: 10_000, longest: 3_600_000, tolerance: 500 }

fn make_times(count: Int) -> List<Int> {
  var rng = random.new(1), times = List<Int>()
  for beat in 0..count / 2 {
    due = beat * 600_037 / 10
    times.push(due + rng.below(1001) - 500)
    times.push(rng.below(count * 30_000))
  }

  times.sorted()
}

fn report(label: Str, detector: Detector, adding: Duration) {
  start = Clock.monotonic()
  found =
    detector.rhythm().map(rhythm => "period {rhythm.precise_period.to_fixed(4)}") else "no rhythm"
  Console.print("{label} took {adding}, and rhythm {Clock.monotonic() - start}: {found}")
}

fn main() -> u8 {
  count = Env.args().first()?.to_int() else {
    Log.line("give the number of events")
    return 2
  }

  times = make_times(count)
  var batched = Detector(settings), streamed = Detector(settings)

  var start = Clock.monotonic()
  batched.add_all(times)
  report("add_all", batched, Clock.monotonic() - start)

  start = Clock.monotonic()
  for time in times { streamed.add(time) }
  report("add", streamed, Clock.monotonic() - start)
  0
}
