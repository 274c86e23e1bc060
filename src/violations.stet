// Finds the Unequals that some values violate, as those values change.
import ./bounds { Range }
import ./budget { Budget }
import ./drag { Drag }
import ./problem { Problem, Unequal }

pub type Violations {
  problem: read Problem,
  unequals_of: List<List<Unequal>>,  // each is listed twice, with either variable on the left
  unchecked: Worklist,               // has a variable of each violated Unequal that isn't in hand
  // The first `remaining` Unequals of this variable are in hand, and are checked from the last.
  variable: Size = 0,
  remaining: Size = 0,
  visits: Map<Size, Int> = Map(),  // how often each long list has been in hand
  indexes: Map<Size, Index> = Map(),
  pub readonly rules_read: Int = 0,  // a rough count for the race, in which a lookup is several
}

pub fn Violations.new(problem: Problem) -> Violations {
  Problem { ranges, unequals, .. } = problem
  var unequals_of = List.filled(ranges.size, List<Unequal>()), unchecked = Worklist.new(ranges.size)
  for unequal in unequals {
    unequals_of[unequal.left].push(unequal)
    unequals_of[unequal.right].push(unequal.turned())
  }

  for variable in 0..ranges.size { unchecked.add(variable) }

  Violations { problem, unequals_of, unchecked }
}

// Call this whenever a variable's value changes.
pub fn Violations.recheck(edit self, variable: Size) { @unchecked.add(variable) }

// A list gets an index once reading it through has cost more than sorting it would.
const long_list = 64
const visits_before_index = 16

// It stays with one variable until that has no violations, and the search prefers to move the
// other. So, as in greedy graph coloring, variables that needn't differ keep sharing a value.
pub fn Violations.next(
  edit self,
  values: [i128],
  edit drag: Drag,
  edit budget: Budget,
) -> Unequal? {
  loop {
    @remaining = @count_to_violation(values, edit budget)
    if @remaining > 0 { return @unequals_of[@variable][@remaining - 1] }

    @variable = try @unchecked.next()
    @remaining = @unequals_of[@variable].size
    if @remaining >= long_list and @problem.may_have_long_runs() { @count_visit(edit budget) }
    rule_count = min(@remaining, @indexes.get(@variable)?.lookup_cost() else @remaining)
    @rules_read += rule_count
    drag.charge(@variable, rule_count, own_gap_count: 0)
  }
}

// Leaves the violation that `next` has just returned as it is.
pub fn Violations.skip(edit self) { @remaining -= 1 }

fn Violations.count_visit(edit self, edit budget: Budget) {
  @visits.increment(@variable)
  if @visits[@variable] == visits_before_index {
    budget.spend(:index_unequal, @remaining)
    @indexes[@variable] = Index.new(@problem.ranges, @unequals_of[@variable])
  }
}

// Returns how many of the Unequals in hand there are up to the last that's violated, or 0.
fn Violations.count_to_violation(self, values: [i128], edit budget: Budget) -> Size {
  unequals = @unequals_of[@variable][..@remaining]
  index = @indexes.get(@variable) else return count_by_reading(unequals, values, edit budget)

  // A violation that's near is quicker to find without the index.
  far = max(unequals.size - index.lookup_cost(), 0)
  near = count_by_reading(unequals[far..], values, edit budget)
  if near > 0 or far == 0 { return far + near }

  budget.spend(:check_unequal, index.lookup_cost())
  index.count_to_violation(values[@variable], values, far)
}

fn count_by_reading(unequals: [Unequal], values: [i128], edit budget: Budget) -> Size {
  var count = unequals.size
  while count > 0 and not unequals[count - 1].is_violated_by(values) { count -= 1 }

  budget.spend(:check_unequal, unequals.size - count)
  count
}

// One variable's Unequals, by the value that each rules out. A variable that moves through a run
// of those would otherwise read them all for each step.
type Index {
  rivals: List<Size>,
  entries: List<Entry>,  // sorted
}

// The Unequal at `position` in the list rules out the rival's value plus `offset`.
type Entry { rival: Size, offset: i128, position: Int }

Entry is Ordered

// One constant stands in for all, so that a run of them takes a single lookup.
fn Index.new(ranges: [Range], unequals: [Unequal]) -> Index {
  stand_in = unequals.first_where(unequal => ranges[unequal.right].is_single())?.right
  var entries = List.filled_by(unequals.size, position => {
    Unequal { right, offset, .. } = unequals[position]
    if ranges[right].is_single() and stand_in is some(rival) {
      Entry { rival, offset: ranges[right].low + offset - ranges[rival].low, position }
    } else {
      Entry { rival: right, offset, position }
    }
  })

  entries.sort()
  var rivals = entries.map(entry => entry.rival)
  rivals.dedup()
  Index { rivals, entries }
}

// Returns about how many Unequals could be read in the time that a lookup takes.
fn Index.lookup_cost(self) -> Int { 16 * @rivals.size }

// Returns the count up to the last Unequal that `value` violates, among the first `end`, or 0.
fn Index.count_to_violation(self, value: i128, values: [i128], end: Int) -> Size {
  var count = 0
  for rival in @rivals {
    offset = value - values[rival]
    after = @entries.partition_point(entry => entry < Entry { rival, offset, position: end })
    if @entries[..after].last() is some(found) and found.rival == rival and found.offset == offset {
      count = max(count, found.position + 1)
    }
  }

  count
}

// A queue of variables, which holds each at most once.
type Worklist { queue: Deque<Size>, is_queued: List<Bool> }

fn Worklist.new(count: Size) -> Worklist {
  Worklist { queue: Deque(), is_queued: List.filled(count, false) }
}

fn Worklist.add(edit self, variable: Size) {
  if not replace(edit @is_queued[variable], true) { @queue.push_back(variable) }
}

fn Worklist.next(edit self) -> Size? {
  variable = try @queue.pop_front()
  @is_queued[variable] = false
  variable
}
