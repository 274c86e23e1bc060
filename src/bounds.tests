fn narrowed_by(ranges: [Range], gaps: [Gap]) -> List<Range>? {
  var budget = Budget.new(none)
  narrow(ranges, gaps, edit budget)
}

type Variable = Int where 0 <= it < 4
type Small = Int where -2 <= it <= 2

test "narrowed ranges are those that trying every value finds" (
  drawn: [(Variable, Variable, Small)],
) {
  gaps = drawn.first_items(6).map(((lower, upper, least)) => Gap { lower, upper, least })
  var solutions = List<List<i128>>()
  for code in 0..256 {
    values = List.filled_by(4, i => i128((code >> (2 * i)) & 3))
    if gaps.all(gap => values[gap.upper] >= values[gap.lower] + gap.least) {
      solutions.push(values)
    }
  }

  narrowed = narrowed_by(List.filled(4, Range { low: 0, high: 3 }), gaps)
  expect (narrowed is none) == solutions.is_empty()
  for i, range in narrowed else [] {
    seen = solutions.map(values => values[i])
    expect seen.min() == range.low and seen.max() == range.high
  }
}

const any_u64 = Range { low: 0, high: 0xffff_ffff_ffff_ffff }

test "a loop is found without counting through 64 bits" {
  gaps = [Gap { lower: 0, upper: 1, least: 1 }, Gap { lower: 1, upper: 0, least: 0 }]
  expect narrowed_by([any_u64, any_u64], gaps) is none
}

test "a long chain of exact steps is narrowed from both ends" {
  count = 20_000
  var gaps = List<Gap>()
  for i in 1..count {
    gaps.push(Gap { lower: i - 1, upper: i, least: 1 })
    gaps.push(Gap { lower: i, upper: i - 1, least: -1 })
  }

  narrowed = narrowed_by(List.filled(count, any_u64), gaps) else []
  expect narrowed.first() == Range { low: 0, high: any_u64.high - (count - 1) }
  expect narrowed.last() == Range { ..any_u64, low: count - 1 }
}
