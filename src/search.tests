import random
import ./bounds { Gap, Range }
import ./budget { usual_limit }
import ./decisions { Decisions }
import ./plain_problems { has_solution, is_solution }
import ./problem { Progress, Unequal }
import ./trials { Trials }

// Returns none if there's no solution. None of these problems is hard enough to give up on.
fn values_for(problem: Problem, wanted: Wanted, edit budget: Budget) -> List<i128>? {
  outcome = choose_values(problem, wanted, edit budget)
  expect outcome is not :gave_up
  if outcome is :solved(values) { values } else { none }
}

fn solve(
  ranges: [Range],
  gaps: [Gap],
  unequals: [Unequal],
  limit: Int? = usual_limit,
) -> List<i128>? {
  var budget = Budget.new(limit)
  narrowed = try bounds.narrow(ranges, gaps, edit budget)
  values_for(Problem { ranges: narrowed, gaps, unequals }, :usual_values, edit budget)
}

// A race could hide a wrong answer from its loser, so each search is also run by itself.
type Method = race | decisions_alone | trials_alone | tightened | guessed

fn solve_by(method: Method, ranges: [Range], gaps: [Gap], unequals: [Unequal]) -> List<i128>? {
  if method is :race { return solve(ranges, gaps, unequals) }

  var budget = Budget.new(none)
  whole = Problem { ranges: try bounds.narrow(ranges, gaps, edit budget), gaps, unequals }
  if method is :tightened {
    return values_for(try shortcuts.tighten(whole, edit budget), :any_values, edit budget)
  }

  if method is :guessed and shortcuts.guess(whole, edit budget) is some(values) { return values }

  var decisions = Decisions.new(whole, :endless, edit budget), trials = Trials.new(whole)
  loop {
    match if method is :trials_alone {
      trials.step(edit budget)
    } else {
      decisions.step(edit budget)
    } {
      :solved(values) => return values
      :impossible => return none
      :dragged => panic("an endless spare never runs out")
      :running => {}
    }
  }
}

// Returns whether there's a solution, after comparing each method with the plain version.
fn is_solved(ranges: [Range], gaps: [Gap], unequals: [Unequal]) -> Bool {
  stated = Problem { ranges, gaps, unequals }
  is_solvable = has_solution(stated)
  for method in Method.all {
    found = solve_by(method, ranges, gaps, unequals)
    expect (found is not none) == is_solvable
    if found is some(values) { expect is_solution(stated, values) }
  }

  is_solvable
}

// These are drawn to be about as often solvable as not, so that the search has to go back a lot.
test "a solution is found just when trying every value finds one" {
  var rng = random.new(1), solved_count = 0
  for _ in 0..1500 {
    count = 2 + rng.below(7)
    ranges = List.filled_by(count, _ => Range { low: -rng.below(2), high: 1 + rng.below(2) })
    var gaps = List<Gap>(), unequals = List<Unequal>()
    for _ in 0..rng.below(5) {
      gaps.push(Gap { lower: rng.below(count), upper: rng.below(count), least: rng.below(3) - 1 })
    }

    for _ in 0..rng.below(6 * count) {
      left = rng.below(count)
      right = (left + 1 + rng.below(count - 1)) % count
      unequals.push(Unequal { left, right, offset: rng.below(3) - 1 })
    }

    if is_solved(ranges, gaps, unequals) { solved_count += 1 }
  }

  expect 400 < solved_count < 1100
}

// These have constants, ranges that don't meet, and crowds that lack a pair or two.
test "a solution is found just when there is one, where most variables have to differ" {
  var rng = random.new(2), solved_count = 0
  for _ in 0..1500 {
    count = 3 + rng.below(6)
    lows = List.filled_by(count, _ => rng.below(count - 2) - 2)
    ranges = lows.map(low => Range { low, high: low + rng.below(4) })
    unequals = all_different(count).filter(_ => rng.below(8) > 0)
    gaps = List.filled_by(rng.below(3), _ => {
      Gap { lower: rng.below(count), upper: rng.below(count), least: rng.below(3) - 2 }
    })

    if is_solved(ranges, gaps, unequals) { solved_count += 1 }
  }

  expect 400 < solved_count < 1100
}

test "a solution is found just when there is one, where runs of values are ruled out" {
  var rng = random.new(5), solved_count = 0
  for _ in 0..200 {
    ranges = [Range { low: 0, high: 0 }, Range { low: -5, high: 30 }, Range { low: -5, high: 30 }]
    var unequals = List<Unequal>()
    for (left, right) in [(1, 0), (0, 2), (2, 1)] {
      // Most of these are out of reach, but it takes many for a run to be sped up.
      for offset in -200..=200 {
        if rng.below(14) > 0 { unequals.push(Unequal { left, right, offset }) }
      }
    }

    rng.shuffle(edit unequals)
    if is_solved(ranges, [], unequals) { solved_count += 1 }
  }

  expect 40 < solved_count < 160
}

// A table's rows, with drawn rules between those that are near each other. Variable 0 is a
// constant.
fn drawn_table(seed: Int, count: Size) -> Problem {
  var rng = random.new(seed), gaps = List<Gap>(), unequals = List<Unequal>()
  range = Range { low: -rng.below(2) * rng.below(count), high: count / 2 + rng.below(count) }
  for row in 2..count {
    gaps.push(Gap { lower: row - 1, upper: row, least: if rng.below(9) == 0 { -1 } else { 0 } })
    if rng.below(9) == 0 {
      gaps.push(Gap { lower: row, upper: row - 1, least: -rng.below(4) })
    }

    earlier = max(row - 1 - rng.below(3), 1)
    if rng.below(4) > 0 {
      unequals.push(Unequal { left: row, right: earlier, offset: rng.below(5) / 4 })
    }

    if rng.below(4) == 0 {
      unequals.push(Unequal { left: 0, right: row, offset: -rng.below(row) })
    }
  }

  Problem { ranges: [Range { low: 0, high: 0 }] + List.filled(count - 1, range), gaps, unequals }
}

test "a solution is found just when there is one, for short tables that go up or down" {
  var solved_count = 0
  for seed in 0..600 {
    rising = drawn_table(seed, 4 + seed % 5)
    Problem { ranges, gaps, unequals } = if seed % 2 == 0 { rising } else { rising.mirrored() }
    if is_solved(ranges, gaps, unequals) { solved_count += 1 }
  }

  expect 300 < solved_count < 580
}

test "setting a table aside changes neither whether it's solved, nor the values beside it" {
  var set_aside_count = 0
  for seed in 0..200 {
    var budget = Budget.new(none), whole = drawn_table(seed, 80)
    whole.ranges = bounds.narrow(whole.ranges, whole.gaps, edit budget) else continue
    whole.ranges.extend([any_i64, any_i64])
    whole.unequals.push(Unequal { left: 81, right: 80, offset: 0 })

    var decisions = Decisions.new(whole, drag.no_spare, edit budget), progress = Progress.running
    while progress is :running { progress = decisions.step(edit budget) }
    if progress is :dragged { set_aside_count += 1 }

    usual = values_for(whole, :usual_values, edit budget)
    hasty = values_for(whole, :any_values, edit budget)
    expect (hasty is none) == (usual is none)
    (some(expected), some(values)) = (usual, hasty) else continue
    expect is_solution(whole, values)

    // A dead end anywhere hands every group to the race.
    if decide_until_dead_end(whole, :endless, edit budget) is not :dead_end(_) {
      expect values[80..] == expected[80..]
    }
  }

  expect set_aside_count > 100
}

const any_i64 = Range { low: Int.min_value(), high: Int.max_value() }

fn all_different(count: Size) -> List<Unequal> {
  var unequals = List<Unequal>()
  for right in 0..count {
    for left in 0..right { unequals.push(Unequal { left, right, offset: 0 }) }
  }

  unequals
}

test "values start as near to zero as they can" {
  ranges = [any_i64, Range { ..any_i64, low: 6 }, Range { ..any_i64, high: -3 }]
  expect solve(ranges, [], []) == [0, 6, -3]
  expect solve([any_i64, any_i64], [], all_different(2)) == [0, 1]
}

test "a variable can't differ from itself" {
  expect solve([any_i64], [], [Unequal { left: 0, right: 0, offset: 0 }]) is none
}

test "different values fill a range exactly, and one more doesn't fit" {
  expect solve(List.filled(40, Range { low: 1, high: 40 }), [], all_different(40)) is not none
  expect solve(List.filled(6, Range { low: 1, high: 5 }), [], all_different(6)) is none
  expect solve(List.filled(41, Range { low: 1, high: 40 }), [], all_different(41)) is none
}

// Isolating a conflict tries just such cases.
test "twenty variables fit in nineteen values if any two may be equal" {
  all_pairs = all_different(20)
  for i in 0..all_pairs.size {
    others = all_pairs[..i] + all_pairs[i + 1..]
    expect solve(List.filled(20, Range { low: 1, high: 19 }), [], others) is not none
  }
}

test "a dead end doesn't retry the decisions that had no part in it" {
  gaps = [Gap { lower: 38, upper: 39, least: 0 }, Gap { lower: 39, upper: 38, least: 0 }]
  expect solve(List.filled(40, any_i64), gaps, all_different(40)) is none
}
