// Chooses values that keep every gap and avoid every forbidden equality.
//
// It starts with the search in decisions.stet. Once that has met a dead end, it's raced against the
// one in trials.stet. A group of the problem that's dragged along (drag.stet) is set aside, and
// given to shortcuts.stet.
import ./budget { Budget, Undecided }
import ./decisions { decide_until_dead_end }
import ./drag
import ./problem { Outcome, Problem, starting_values }
import ./race { Finish, race }
import ./shortcuts

// A shortcut may choose other values than the search would have, so it's usually put off.
pub type Wanted = usual_values | any_values

// Fails only if the budget's total is used up. A search that reaches its own limit gives up.
pub fn choose_values(problem: Problem, wanted: Wanted, edit budget: Budget) -> Outcome
    fails Undecided {
  if problem.unequals.is_empty() {
    return :solved(starting_values(problem.ranges, problem.gaps, edit budget))
  }

  spare = if wanted is :usual_values { drag.usual_spare(problem) } else { 0 }
  solve_by_groups(problem, spare, :tighten, edit budget)
}

// What to try next, if a group is dragged.
type Shortcut = tighten | guess

fn solve_by_groups(
  problem: Problem,
  take spare: Int?,
  shortcut: Shortcut,
  edit budget: Budget,
) -> Outcome {
  // Most problems have no dead end. After one, every group starts again, in a race of its own.
  (start, dragged, needs_race) = match decide_until_dead_end(problem, spare, edit budget) {
    :solved(values) => return :solved(values)
    :impossible => return :impossible
    :partly_solved(values, dragged) => (values, dragged, false)
    :dead_end(dragged) =>
      (starting_values(problem.ranges, problem.gaps, edit budget), dragged, true)
  }

  var values = start, has_given_up = false
  for group in problem.groups() {
    budget.spend(:make_rule, group.problem.size())
    is_dragged = group.variables.any((variable, _) => dragged.has(variable))
    if not is_dragged and not needs_race { continue }

    finish: Finish = if is_dragged {
      :dragged
    } else {
      race(group.problem, edit spare, edit budget)
    }

    outcome = match take finish {
      :ended(outcome) => outcome
      :dragged => take_shortcut(group.problem, shortcut, edit budget)
    }

    match outcome {
      :solved(found) => for variable, number in group.variables { values[variable] = found[number] }
      :impossible => return :impossible
      :gave_up => has_given_up = true  // A later group may still be impossible.
    }
  }

  if has_given_up { :gave_up } else { :solved(values) }
}

fn take_shortcut(problem: Problem, shortcut: Shortcut, edit budget: Budget) -> Outcome {
  match shortcut {
    :tighten => {
      tightened = shortcuts.tighten(problem, edit budget) else return :impossible
      solve_by_groups(tightened, 0, :guess, edit budget)
    }
    :guess => {
      values = shortcuts.guess(problem, edit budget)
        else return solve_by_groups(problem, none, :guess, edit budget)
      :solved(values)
    }
  }
}
