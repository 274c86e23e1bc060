import random
import ./bounds { Range }
import ./plain_problems { is_solution }

// A gap that some solution breaks could turn facts that hold into a conflict.
test "tightening rules out no solution" {
  var rng = random.new(6), budget = Budget.new(none), tightened_count = 0
  for _ in 0..1500 {
    ranges = List.filled_by(5, _ => {
      low = rng.below(4) - 2
      Range { low, high: if rng.below(5) == 0 { low } else { low + 3 } }
    })

    gaps = List.filled_by(2 + rng.below(5), _ => {
      Gap { lower: rng.below(5), upper: rng.below(5), least: [-2, -1, 0, 0, 0, 1][rng.below(6)] }
    })

    unequals = List.filled_by(1 + rng.below(7), _ => {
      left = rng.below(5)
      Unequal { left, right: (left + 1 + rng.below(4)) % 5, offset: rng.below(3) - 1 }
    })

    narrowed = bounds.narrow(ranges, gaps, edit budget) else continue
    tightened = tighten(Problem { ranges: narrowed, gaps, unequals }, edit budget)
    if tightened?.gaps.size != gaps.size { tightened_count += 1 }
    stated = Problem { ranges, gaps, unequals }
    for code in 0..1024 {
      values = List.filled_by(5, i => ranges[i].low + ((code >> (2 * i)) & 3))
      if is_solution(stated, values) {
        expect tightened is some(problem) and is_solution(problem, values)
      }
    }
  }

  expect tightened_count > 200
}
