// Chooses values that keep every gap and avoid every forbidden equality.
//
// It starts with the search in decisions.stet. Once that has met a dead end, it's raced against the
// one in trials.stet. A group of the problem that's dragged along (drag.stet) is set aside, and
// given to shortcuts.stet.
import ./budget { Budget, Undecided }
import ./decisions { Decisions }
import ./drag
import ./problem { Outcome, Problem, starting_values }
import ./race { race }
import ./shortcuts

// A shortcut may choose other values than the search would have, so it's usually put off.
pub type Wanted = usual_values | any_values

// Returns none if there's no solution, and fails if it can't tell within the budget.
pub fn choose_values(problem: Problem, wanted: Wanted, edit budget: Budget) -> List<i128>?
    fails Undecided {
  if problem.unequals.is_empty() {
    return starting_values(problem.ranges, problem.gaps, edit budget)
  }

  spare = if wanted is :usual_values { drag.usual_spare(problem) } else { 0 }
  match solve_by_groups(problem, spare, :tighten, edit budget) {
    :solved(values) => values
    :impossible => none
    :unfinished => fail Undecided {}
  }
}

// What to try next, if a group is dragged.
type Shortcut = tighten | guess

fn solve_by_groups(
  problem: Problem,
  take spare: Int?,
  shortcut: Shortcut,
  edit budget: Budget,
) -> Outcome {
  // Most problems have no dead end. Up to the first, each Unequal takes one decision at most.
  var search = Decisions.new(problem, spare, edit budget)
  while not search.has_gone_back {
    outcome = search.step(edit budget)
    if outcome is :solved(_) and not search.set_aside.is_empty() { break }
    if outcome is not :unfinished { return outcome }
  }

  (found_so_far, set_aside, has_gone_back) = (search.values, search.set_aside, search.has_gone_back)
  var values = if has_gone_back {
    starting_values(problem.ranges, problem.gaps, edit budget)
  } else {
    found_so_far
  }

  var is_undecided = false
  for group in problem.groups() {
    budget.spend(:make_rule, group.problem.size())
    is_set_aside = group.variables.any((variable, _) => set_aside.has(variable))
    if not is_set_aside and not has_gone_back { continue }

    raced = if is_set_aside { none } else { race(group.problem, edit spare, edit budget) }
    match raced else take_shortcut(group.problem, shortcut, edit budget) {
      :solved(found) => for variable, number in group.variables { values[variable] = found[number] }
      :impossible => return :impossible
      :unfinished => is_undecided = true  // A later group may still be impossible.
    }
  }

  if is_undecided { :unfinished } else { :solved(values) }
}

fn take_shortcut(problem: Problem, shortcut: Shortcut, edit budget: Budget) -> Outcome {
  match shortcut {
    :tighten => {
      tightened = shortcuts.tighten(problem, edit budget) else return :impossible
      solve_by_groups(tightened, 0, :guess, edit budget)
    }
    :guess => {
      values = shortcuts.guess(problem, edit budget)
        else return solve_by_groups(problem, none, :guess, edit budget)
      :solved(values)
    }
  }
}
