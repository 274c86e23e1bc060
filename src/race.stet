// Races the two searches. Deciding which variable is the greater is slow when there are few values
// to go round, and trying values is slow when there are many. So they take turns, and the one that
// has read fewer rules goes next. The winner's values are used, so those counts can change them.
import ./budget { Budget }
import ./decisions { Decisions }
import ./drag { Spare }
import ./problem { Outcome, Problem }
import ./trials { Trials }

pub type Finish = ended(Outcome) | dragged

// Size alone mustn't make it give up. So each group has the whole limit, which doesn't run while
// either search is getting on with no dead end, and leaves out the work that its size accounts for.
//
// It takes what it has used from `spare`.
pub fn race(problem: Problem, edit spare: Spare, edit budget: Budget) -> Finish {
  var decisions = Decisions.new(problem, spare, edit budget)
  var trials = Trials.new(problem), spent_before = budget.spent
  allowance = allowance_for(problem)
  loop {
    is_decision_next = decisions.rules_read() <= trials.rules_read()
    progress = if is_decision_next { decisions.step(edit budget) } else { trials.step(edit budget) }
    spare = decisions.drag.spare
    match take progress {
      :solved(values) => return :ended(:solved(values))
      :impossible => return :ended(:impossible)
      :dragged => return :dragged
      :running => {}
    }

    if not decisions.has_gone_back or trials.is_advancing() {
      spent_before = budget.spent
    } else if not budget.allows_search(budget.spent - spent_before - allowance) {
      budget.give_up_search()
      return :ended(:gave_up)
    }
  }
}

// About what it costs to take a rule through a round of trials, and the other search's turn.
const pass_cost = 50

// Allows a hundred passes through the problem, and more if its variables have many rivals. Ids that
// all differ take a pass or two for each id, even if few guesses are wrong.
fn allowance_for(problem: Problem) -> Int {
  passes = 100 + 4 * problem.unequals.size / problem.ranges.size
  passes * problem.size() * pass_cost
}
