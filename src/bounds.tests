import random

fn narrowed_by(ranges: [Range], gaps: [Gap]) -> List<Range>? {
  var budget = Budget.new(none)
  narrow(ranges, gaps, edit budget)
}

type Variable = Int where 0 <= it < 4
type Small = Int where -2 <= it <= 2

test "narrowed ranges are those that trying every value finds" (
  drawn: [(Variable, Variable, Small)],
) {
  gaps = drawn.first_items(6).map(((lower, upper, least)) => Gap { lower, upper, least })
  var solutions = List<List<i128>>()
  for code in 0..256 {
    values = List.filled_by(4, i => i128((code >> (2 * i)) & 3))
    if gaps.all(gap => values[gap.upper] >= values[gap.lower] + gap.least) {
      solutions.push(values)
    }
  }

  narrowed = narrowed_by(List.filled(4, Range { low: 0, high: 3 }), gaps)
  expect (narrowed is none) == solutions.is_empty()
  for i, range in narrowed else [] {
    seen = solutions.map(values => values[i])
    expect seen.min() == range.low and seen.max() == range.high
  }
}

// The plain version, which follows every gap until nothing changes or a value leaves its range.
fn plain_lowest_values(ranges: [Range], gaps: [Gap]) -> List<i128>? {
  var values = ranges.map(range => range.low)
  while gaps.first_where(gap => values[gap.upper] < values[gap.lower] + gap.least) is some(gap) {
    values[gap.upper] = values[gap.lower] + gap.least
    if values[gap.upper] > ranges[gap.upper].high { return none }
  }

  values
}

test "the lowest values of larger tangles are those of a plain version" {
  var rng = random.new(3), solved_count = 0
  for _ in 0..2000 {
    count = 2 + rng.below(30)
    ranges = List.filled_by(count, _ => {
      low = rng.below(20)
      Range { low, high: if rng.below(30) == 0 { low } else { 100 } }
    })

    gaps = List.filled_by(rng.below(4 * count), _ => {
      Gap { lower: rng.below(count), upper: rng.below(count), least: 2 - rng.below(14) }
    })

    var budget = Budget.new(none)
    found = lowest_values(ranges, gaps, edit budget)
    expect found == plain_lowest_values(ranges, gaps)
    if found is not none { solved_count += 1 }
  }

  expect 500 < solved_count < 1500
}

const any_u64 = Range { low: 0, high: 0xffff_ffff_ffff_ffff }

test "a loop is found without counting through 64 bits" {
  gaps = [Gap { lower: 0, upper: 1, least: 1 }, Gap { lower: 1, upper: 0, least: 0 }]
  expect narrowed_by([any_u64, any_u64], gaps) is none
}

test "a long chain of exact steps is narrowed from both ends" {
  count = 20_000
  var gaps = List<Gap>()
  for i in 1..count {
    gaps.push(Gap { lower: i - 1, upper: i, least: 1 })
    gaps.push(Gap { lower: i, upper: i - 1, least: -1 })
  }

  narrowed = narrowed_by(List.filled(count, any_u64), gaps) else []
  expect narrowed.first() == Range { low: 0, high: any_u64.high - (count - 1) }
  expect narrowed.last() == Range { ..any_u64, low: count - 1 }
}
