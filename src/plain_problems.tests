// Judges a problem's solutions in the plainest way. It reads the program's types, but calls none of
// its code.
import ./bounds { Gap }
import ./problem { Problem, Unequal }

pub fn is_solution(problem: Problem, values: [i128]) -> Bool {
  values.size == problem.ranges.size and is_allowed_so_far(problem, values)
}

// Tries every value of each variable in turn, after those in `start`.
pub fn has_solution(problem: Problem, start: [i128] = []) -> Bool {
  if not is_allowed_so_far(problem, start) { return false }
  range = problem.ranges.get(start.size) else return true
  for value in Int(range.low)..=Int(range.high) {
    if has_solution(problem, start + [i128(value)]) { return true }
  }

  false
}

// Looks only at the variables that have values.
fn is_allowed_so_far(problem: Problem, values: [i128]) -> Bool {
  for i, value in values {
    if not (problem.ranges[i].low <= value <= problem.ranges[i].high) { return false }
  }

  for Gap { lower, upper, least } in problem.gaps {
    if max(lower, upper) < values.size and values[upper] < values[lower] + least { return false }
  }

  for Unequal { left, right, offset } in problem.unequals {
    if max(left, right) < values.size and values[left] == values[right] + offset { return false }
  }

  true
}
