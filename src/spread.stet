// The range of one result across the kept models.

// Of two middle values, the median is the lower.
pub data Spread { low: Int, median: Int, high: Int }

// The range is the whole of it and not a pair of percentiles, since the one model that floods
// first may be the right one.
pub fn of(values: [Int]) -> Spread? {
  claim (result is none) == values.is_empty()
  claim if result is some(spread) {
    every value in values { spread.low <= value <= spread.high }
  }

  claim if result is some(spread) {
    values.has(spread.low) and values.has(spread.median) and values.has(spread.high)
  }

  if values.is_empty() { return none }
  sorted = values.sorted()
  Spread { low: sorted[0], median: sorted[(sorted.size - 1) / 2], high: sorted[sorted.size - 1] }
}

expect of([9, 1, 5]) == Spread { low: 1, median: 5, high: 9 }
expect of([9, 1, 5, 7]) == Spread { low: 1, median: 5, high: 9 }
