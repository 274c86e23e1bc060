// Chooses values that keep every gap and avoid every forbidden equality.
//
// There are three stages. Each passes on to the next just the groups that its search drags along
// (drag.stet), as happens in a long table. The last passes on none, so there's always an end.
// 1. Search the problem as it is.
// 2. Add the gaps that every solution keeps, and search again.
// 3. Guess the rest. If that fails, search on, however much it drags.
import ./budget { Budget, Undecided }
import ./decisions { decide_until_dead_end }
import ./drag { Spare }
import ./problem { Outcome, Problem, starting_values }
import ./race { Finish, race }
import ./shortcuts

// The later stages may choose other values than the first would have, so they're usually put off.
pub type Wanted = usual_values | any_values

// Fails only if the budget's total is used up. A search that reaches its own limit gives up.
pub fn choose_values(problem: Problem, wanted: Wanted, edit budget: Budget) -> Outcome
    fails Undecided {
  if problem.unequals.is_empty() {
    return :solved(starting_values(problem.ranges, problem.gaps, edit budget))
  }

  spare = if wanted is :usual_values { drag.usual_spare(problem) } else { drag.no_spare }
  search(problem, spare, edit budget, tighten_and_search)
}

fn tighten_and_search(problem: Problem, edit budget: Budget) -> Outcome {
  tightened = shortcuts.tighten(problem, edit budget) else return :impossible
  search(tightened, drag.no_spare, edit budget, guess_or_search)
}

fn guess_or_search(problem: Problem, edit budget: Budget) -> Outcome {
  if shortcuts.guess(problem, edit budget) is some(values) { return :solved(values) }
  search(problem, :endless, edit budget, (_, edit _) => panic("an endless spare never runs out"))
}

// Gives each group that's dragged to `next_stage` as soon as it comes to it, since the groups'
// order decides how much of the limit each one gets.
fn search(
  problem: Problem,
  spare: Spare,
  edit budget: Budget,
  next_stage: fn(Problem, edit Budget) -> Outcome fails Undecided,
) -> Outcome {
  // Most problems have no dead end. After one, every group starts again, in a race of its own.
  (start, dragged, needs_race) = match decide_until_dead_end(problem, spare, edit budget) {
    :solved(values) => return :solved(values)
    :impossible => return :impossible
    :partly_solved(values, dragged) => (values, dragged, false)
    :dead_end(dragged) =>
      (starting_values(problem.ranges, problem.gaps, edit budget), dragged, true)
  }

  var values = start, spare_left = spare, has_given_up = false
  for group in problem.groups() {
    budget.spend(:make_rule, group.problem.size())
    is_dragged = group.variables.any((variable, _) => dragged.has(variable))
    if not is_dragged and not needs_race { continue }

    finish: Finish = if is_dragged {
      :dragged
    } else {
      race(group.problem, edit spare_left, edit budget)
    }

    outcome = match take finish {
      :ended(outcome) => outcome
      :dragged => next_stage(group.problem, edit budget)
    }

    match outcome {
      :solved(found) => for variable, number in group.variables { values[variable] = found[number] }
      :impossible => return :impossible
      :gave_up => has_given_up = true  // A later group may still be impossible.
    }
  }

  if has_given_up { :gave_up } else { :solved(values) }
}
