import random

// The order decides which numbers are chosen, so an index mustn't change it.
test "an index finds the same violation as reading the list from its end" {
  var rng = random.new(4), budget = Budget.new(none), found_count = 0
  free = Range { low: -99, high: 99 }
  ranges = [free, free, free, Range { low: 0, high: 0 }, Range { low: 7, high: 7 }]
  for _ in 0..20 {
    unequals = List.filled_by(100 + rng.below(400), _ => {
      Unequal { left: 0, right: 1 + rng.below(4), offset: rng.below(200) - 100 }
    })

    problem = Problem { ranges, unequals }
    var violations = Violations.new(problem)
    violations.indexes[0] = Index.new(ranges, unequals)
    for _ in 0..200 {
      values = List.filled_by(3, _ => i128(rng.below(199) - 99)) + [i128(0), 7]
      violations.remaining = rng.below(unequals.size + 1)
      expected = unequals[..violations.remaining].find_last_where(
        it => values[0] == values[it.right] + it.offset
      )
      expect violations.count_to_violation(values, edit budget) == (expected else -1) + 1
      if expected is not none { found_count += 1 }
    }
  }

  expect 1000 < found_count < 3000
}
