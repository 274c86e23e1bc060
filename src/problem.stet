// What the facts ask of numbers, once each field has become a variable.
import graph { UnionFind }
import ./bounds { Gap, Range }
import ./budget { Budget }

// Says that `left != right + offset`, for two variables.
pub data Unequal { left: Size, right: Size, offset: i128 }

pub fn Unequal.turned(self) -> Unequal { Unequal { left: @right, right: @left, offset: -@offset } }

pub fn Unequal.is_violated_by(self, values: [i128]) -> Bool {
  values[@left] == values[@right] + @offset
}

// `ranges` has one for each variable, and has been narrowed by `gaps`.
pub data Problem { ranges: List<Range>, gaps: List<Gap> = [], unequals: List<Unequal> = [] }

pub fn Problem.size(self) -> Int { @ranges.size + @gaps.size + @unequals.size }

// Whether runs of values are worth speeding up. Doing so can change which search wins a race, and
// so which values are chosen.
pub fn Problem.may_have_long_runs(self) -> Bool { @unequals.size >= 1000 }

pub fn Problem.is_violated_by(self, values: [i128]) -> Bool {
  @unequals.any(unequal => unequal.is_violated_by(values))
}

// The same problem, with each value negated.
pub fn Problem.mirrored(self) -> Problem {
  Problem {
    ranges: @ranges.map(range => range.mirrored()),
    gaps: @gaps.map(gap => gap.mirrored()),
    unequals: @unequals.map(unequal => Unequal { ..unequal, offset: -unequal.offset }),
  }
}

// How a search has ended. One that gave up reached its limit, and there may still be a solution.
pub type Outcome = solved(List<i128>) | impossible | gave_up

// Where a search stands after a step. Only one that's running should take another.
pub type Progress =
  | running
  | solved(List<i128>)
  | impossible
  | dragged  // It could go on, but would take too long (drag.stet).

// Returns values that keep every gap, and are as near to zero as those let them be.
pub fn starting_values(ranges: [Range], gaps: [Gap], edit budget: Budget) -> List<i128> {
  // The lowest values keep the gaps already.
  if ranges.all(range => range.low >= 0) { return ranges.map(range => range.low) }

  from_zero = ranges.map(range => Range { ..range, low: range.nearest_zero() })
  bounds.lowest_values(from_zero, gaps, edit budget)
    else panic("the ranges were narrowed by these gaps")
}

// Variables that are compared with each other, directly or through others, and so have to be solved
// together. `variables` has each one's number in the whole problem.
pub type Group {
  pub readonly problem: Problem = Problem { ranges: [] },
  pub readonly variables: Map<Size, Size> = Map(),
}

// Splits a problem where nothing joins it but constants, which are variables with just one value.
pub fn Problem.groups(self) -> List<Group> {
  group_of = @group_numbers()
  var groups = Map<Size, Group>()
  for Gap { lower, upper, least } in @gaps {
    // The ranges already say all that a gap with a constant does.
    if not @can_both_vary(lower, upper) { continue }
    edit group = groups.get_or_insert(group_of[lower], Group {})
    gap = Gap { lower: group.admit(@ranges, lower), upper: group.admit(@ranges, upper), least }
    group.problem.gaps.push(gap)
  }

  for unequal in @unequals {
    edit group = groups.get_or_insert(group_of[@owner(unequal)], Group {})
    left = group.admit(@ranges, unequal.left)
    right = group.admit(@ranges, unequal.right)
    group.problem.unequals.push(Unequal { ..unequal, left, right })
  }

  groups.values()
}

// Returns a number for each variable, which is the same for those in one group.
pub fn Problem.group_numbers(self) -> List<Size> {
  var joined = UnionFind.new()
  for Gap { lower, upper, .. } in @gaps {
    if @can_both_vary(lower, upper) { _ = joined.union(lower, upper) }
  }

  for Unequal { left, right, .. } in @unequals {
    if @can_both_vary(left, right) { _ = joined.union(left, right) }
  }

  joined.labels(@ranges.size)
}

// Returns the variable whose group an Unequal is in.
pub fn Problem.owner(self, unequal: Unequal) -> Size {
  if @ranges[unequal.left].is_single() { unequal.right } else { unequal.left }
}

pub fn Problem.can_both_vary(self, one: Size, other: Size) -> Bool {
  not @ranges[one].is_single() and not @ranges[other].is_single()
}

// Returns a variable's number in this group, and adds it if it's new.
fn Group.admit(edit self, ranges: [Range], variable: Size) -> Size {
  if @variables.get(variable) is some(known) { return known }
  @variables[variable] = @problem.ranges.size
  @problem.ranges.push(ranges[variable])
  @problem.ranges.size - 1
}
