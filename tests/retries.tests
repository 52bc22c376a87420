// Events that come in short groups with a steady gap, as retries do.

import rhythm { Settings }
import ./streams { rhythm_of }

const three_tries: List<Int> = [0, 1000, 2000]

fn retried(starts: [Int], delays: [Int] = three_tries) -> List<Int> {
  starts.flat_map(start => delays.map(delay => start + delay)).sorted()
}

test "a few groups of three tries are no rhythm, at their gap or a fraction of it" {
  settings = Settings { shortest: 100, longest: 5000, tolerance: 5 }
  expect rhythm_of(settings, retried([158_176, 339_563, 414_002, 993_908])) is none
  expect rhythm_of(settings, retried([12_874, 117_858, 492_388])) is none
}
