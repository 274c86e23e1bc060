// Limits the work of a run. Work is counted and never timed, so the same input always gets the same
// answer.
//
// There are four counts, each with its own unit and its own job.
// - A `Budget` counts all the work, and says when to stop. It can withhold an answer, or leave more
//   facts in a conflict, but it never changes the numbers that are chosen.
// - `rules_read` says whose turn it is in a race (race.stet), and so whose numbers win.
// - `Drag` says when a group goes on to the next stage (search.stet), which may choose others.
// - `Sweep.credit` says how far to look for the gaps that such a group has to keep
//   (shortcuts.stet).
//
// The last three steer the search, and none of them looks at the budget. Changing what one of them
// counts can change the numbers chosen. It also changes what the budget is spent on, and so what's
// undecided and where a conflict is cut short.

// A limit was reached before the solver could tell whether the facts can hold.
pub data Undecided {}

// The costs were fitted to measured times, at about a nanosecond for each unit. They have to stay
// in proportion to those, or a limit would come too soon for some input and too late for other
// input. So every loop in solving has to be counted.
pub table Task    | cost: Int {
  name_object     | 8  // in solve.stet
  read_comparison | 22
  follow_step     | 5
  make_place      | 22
  make_rule       | 30  // and again when a problem is split
  sort_rule       | 11  // in bounds.stet
  follow_gap      | 4
  raise_value     | 12
  index_rule      | 15  // in decisions.stet and violations.stet
  index_unequal   | 45
  check_unequal   | 3
  decide          | 90
  follow_edge     | 5
  move_value      | 32
  trace_blame     | 6
  sweep_rule      | 60  // in shortcuts.stet
  trace_path      | 20
  trim_domain     | 8  // in trials.stet
  compare_rival   | 4  // in crowds.stet
  queue_rival     | 10
  match_crowd     | 600
  match_value     | 12
}

// This is well over a second's work and well under ten, on any input that has been measured.
pub const usual_limit = 2_200_000_000

// A limit that's none is lifted.
pub type Budget {
  search_limit: Int?,  // for the next search
  total_limit: Size?,  // for all that's spent
  pub readonly spent: Int = 0,
}
  claim if @total_limit is some(limit) { @spent <= limit }

pub fn Budget.new(search_limit: Int?, total_limit: Size? = none) -> Budget {
  Budget { search_limit, total_limit }
}

// Fails if the total limit doesn't cover the work, so no loop that's counted can run past it.
pub fn Budget.spend(edit self, task: Task, count: Int) fails Undecided {
  claim if succeeds { @spent == old @spent + task.cost * count }
  claim @total_limit == old @total_limit

  total = @spent + task.cost * count
  if @total_limit is some(limit) and total > limit {
    @spent = limit
    fail Undecided {}
  }

  @spent = total
}

pub fn Budget.is_used_up(self) -> Bool { @total_limit is some(limit) and @spent >= limit }

pub fn Budget.allows_search(self, work: Int) -> Bool {
  limit = @search_limit else return true
  work <= limit
}

// Later searches get less, so that any number that give up take little longer than the first.
pub fn Budget.give_up_search(edit self) { @search_limit = @search_limit.map(limit => limit / 8) }
