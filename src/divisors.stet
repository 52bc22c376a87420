// Finds the divisors of whole numbers.

// Returns the divisors from 2 to `largest`, in no particular order.
pub fn divisors(number: Int, largest: Int) -> List<Int> {
  require number >= 0
  claim every divisor in result { 2 <= divisor <= largest and number % divisor == 0 }
  claim every divisor in 2..=largest { result.has(divisor) or number == 0 or number % divisor != 0 }

  var found = List<Int>()
  root = number.isqrt()
  last = min(root, largest)
  for divisor in 1..last + 1 {
    invariant every each in found { each > 0 and number % each == 0 }
    invariant every tried in 1..divisor {
      number % tried != 0 or (found.has(tried) and found.has(number / tried))
    }

    if number % divisor != 0 { continue }
    found.push(divisor)
    found.push_unique(number / divisor)
  }

  prove every divisor in 2..=largest {
    if number > 0 and number % divisor == 0 { found.has(divisor) }
  } by {
    divisors_come_in_pairs(number, divisor)
    one_of_a_pair_is_small(number, divisor, root)
    if divisor > root {
      prove 1 <= number / divisor <= last and found.has(number / divisor)
    }
  }

  found.filter(divisor => 2 <= divisor <= largest)
}

pub fn divisors_of_any(numbers: [Int], largest: Int) -> List<Int> {
  proved require every number in numbers { number > 0 }
  claim every divisor in result { 2 <= divisor <= largest }
  claim every number in numbers {
    every divisor in 2..=largest {
      if number % divisor == 0 { result.has(divisor) }
    }
  }

  distinct(distinct(numbers).flat_map(number => divisors(number, largest)))
}

fn distinct(numbers: [Int]) -> List<Int> {
  claim every number in result { numbers.has(number) }
  claim every number in numbers { result.has(number) }

  Set.of(numbers).keys()
}

proof fn divisors_come_in_pairs(number: Int, divisor: Int) {
  require number > 0, divisor > 0, number % divisor == 0
  claim number / divisor > 0 and number % (number / divisor) == 0
  claim number / (number / divisor) == divisor
}

proof fn one_of_a_pair_is_small(number: Int, divisor: Int, root: Int) {
  require number > 0, divisor > 0, root >= 0, number < (root + 1) * (root + 1)
  claim divisor <= root or number / divisor <= root
}
