// Chooses values that keep every gap and avoid every forbidden equality.
//
// It starts from values that keep the gaps. While two that have to differ are equal, it decides
// which is the greater, and adds that as one more gap. At a dead end it goes back to the latest
// decision that had a part in it (conflict-directed backjumping). It never tries values one by one,
// so the width of a range costs nothing.
//
// That's slow when there are few values to go round. So once it has met a dead end, it's raced
// against the search in trials.stet, which does try values.
import ./bounds { Gap, Range }
import ./budget { Budget, Undecided }
import ./problem { Outcome, Problem, Unequal }
import ./trials { Trials }
import ./violations { Violations }

// `ranges` have to be narrowed by `gaps` already. Returns none if there's no solution, and fails if
// it can't tell within the budget.
pub fn choose_values(
  ranges: [Range],
  gaps: [Gap],
  unequals: [Unequal],
  edit budget: Budget,
) -> List<i128>? fails Undecided {
  // Most problems have no dead end. Up to the first, each Unequal takes one decision at most.
  var search = Search.new(ranges, gaps, unequals, edit budget)
  while not search.has_gone_back {
    match search.step(edit budget) {
      :solved(values) => return values
      :impossible => return none
      :unfinished => {}
    }
  }

  var values = problem.starting_values(ranges, gaps, edit budget)
  var is_undecided = false
  for piece in Problem { ranges, gaps, unequals }.pieces() {
    match race(piece.problem, edit budget) {
      :solved(found) => for variable, number in piece.variables { values[variable] = found[number] }
      :impossible => return none
      :unfinished => is_undecided = true  // A later piece may still be impossible.
    }
  }

  if is_undecided { fail Undecided {} }
  values
}

// Each way to search is quick on some problems that would take the other for ever. So they take
// turns, by a count of their work and not by the clock, which keeps the answer the same each time.
//
// Size alone mustn't make it give up. So each piece has the whole limit, which doesn't run while
// either search is getting on with no dead end, and leaves out the work that its size accounts for.
fn race(problem: Problem, edit budget: Budget) -> Outcome {
  var search = Search.new(problem.ranges, problem.gaps, problem.unequals, edit budget)
  var trials = Trials.new(problem), spent_before = budget.spent
  allowance = allowance_for(problem)
  loop {
    is_search_next = search.work() <= trials.work()
    outcome = if is_search_next { search.step(edit budget) } else { trials.step(edit budget) }
    if outcome is not :unfinished { return outcome }

    if not search.has_gone_back or trials.is_advancing() {
      spent_before = budget.spent
    } else if not budget.allows_search(budget.spent - spent_before - allowance) {
      budget.give_up_search()
      return :unfinished
    }
  }
}

// About what it costs to take a rule through a round of trials, and the other search's turn.
const pass_cost = 50

// Allows a hundred passes through the problem, and more if its variables have many rivals. Ids that
// all differ take a pass or two for each id, even if few guesses are wrong.
fn allowance_for(problem: Problem) -> Int {
  passes = 100 + 4 * problem.unequals.size / problem.ranges.size
  passes * problem.size() * pass_cost
}

// Positions in Search.decisions. The gaps of those decisions can't all be kept.
type Blame = Set<Size>

type Decision {
  gap: Gap,
  untried: Gap?,         // the other way round, until this way has failed
  blame: Blame = Set(),  // why the first way failed, once it has
  trail_size: Size,
}

// A gap, and the decision that added it, if one did.
type Link { gap: Gap, decision: Size? }

// The highest value that a variable can have, and the link that lowered it last.
type Ceiling { value: i128, cause: Link? = none }

type Search {
  ranges: [Range],
  values: List<i128>,  // always keep every link, and are never above their ceilings
  ceilings: List<Ceiling>,
  links_by_lower: Links,
  links_by_upper: Links,
  violations: Violations,
  pending: Deque<Link> = Deque(),  // links that a change has yet to be passed along
  decisions: List<Decision> = [],
  trail: List<(Size, Ceiling)> = [],  // what the ceilings were before the decisions
  has_gone_back: Bool = false,
  links_followed: Int = 0,
}

fn Search.new(ranges: [Range], gaps: [Gap], unequals: [Unequal], edit budget: Budget) -> Search {
  budget.spend(:index_rule, ranges.size + gaps.size + unequals.size)
  count = ranges.size
  var search = Search {
    ranges,
    values: problem.starting_values(ranges, gaps, edit budget),
    ceilings: ranges.map(range => Ceiling { value: range.high }),
    links_by_lower: Links { of: List.filled(count, []) },
    links_by_upper: Links { of: List.filled(count, []) },
    violations: Violations.new(ranges, unequals),
  }

  for gap in gaps { search.add_link(Link { gap, decision: none }) }

  search
}

// Returns about how many rules it has looked at.
fn Search.work(self) -> Int { @links_followed + @violations.work }

fn Search.add_link(edit self, link: Link) {
  @links_by_lower.add(link.gap.lower, link)
  @links_by_upper.add(link.gap.upper, link)
}

fn Search.step(edit self, edit budget: Budget) -> Outcome {
  unequal = @violations.next(@values, edit budget) else return :solved(@values)
  if @separate(unequal, edit budget) { :unfinished } else { :impossible }
}

// Decides which side is the greater. Returns false if that shows that there's no solution.
fn Search.separate(edit self, unequal: Unequal, edit budget: Budget) -> Bool {
  Unequal { left, right, offset } = unequal
  var first = Gap { lower: right, upper: left, least: offset + 1 }
  var second = Gap { lower: left, upper: right, least: 1 - offset }
  if @headroom(right) >= @headroom(left) { swap(edit first, edit second) }

  @decisions.push(Decision { gap: first, untried: second, trail_size: @trail.size })
  while @apply_last_decision(edit budget) is some(blame) {
    if not @backjump(blame, edit budget) { return false }
  }

  true
}

fn Search.headroom(self, variable: Size) -> i128 { @ceilings[variable].value - @values[variable] }

// Returns the decisions to blame if the gap can't be kept.
fn Search.apply_last_decision(edit self, edit budget: Budget) -> Blame? {
  budget.spend(:decide, 1)
  last = @decisions.size - 1
  link = Link { gap: @decisions[last].gap, decision: last }
  @add_link(link)
  if @lower_ceilings(link, edit budget) is some(stuck) {
    return @blame_for(stuck, last, edit budget)
  }

  // The ceilings are a solution, and the lesser of two solutions is one too. So this keeps the
  // older gaps, and nothing that's raised afterwards can pass its ceiling.
  for (variable, _) in @trail[@decisions[last].trail_size..] {
    if @values[variable] > @ceilings[variable].value {
      @values[variable] = @ceilings[variable].value
      @violations.recheck(variable)
    }
  }

  @raise_values(link, edit budget)
  none
}

// Returns a variable that's left with no value, or whose ceiling would fall for ever.
fn Search.lower_ceilings(edit self, added: Link, edit budget: Budget) -> Size? {
  @pending.push_back(added)
  while @pending.pop_front() is some(link) {
    @links_followed += 1
    budget.spend(:follow_link, 1)
    Gap { lower, upper, least } = link.gap
    limit = @ceilings[upper].value - least
    if @ceilings[lower].value <= limit { continue }

    budget.spend(:move_value, 1)
    @trail.push((lower, replace(edit @ceilings[lower], Ceiling { value: limit, cause: link })))
    if lower == added.gap.upper or limit < @ranges[lower].low {
      @pending.clear()
      return lower
    }

    for next in @links_by_upper.of[lower] { @pending.push_back(next) }
  }

  none
}

fn Search.raise_values(edit self, added: Link, edit budget: Budget) {
  @pending.push_back(added)
  while @pending.pop_front() is some(link) {
    @links_followed += 1
    budget.spend(:follow_link, 1)
    Gap { lower, upper, least } = link.gap
    needed = @values[lower] + least
    if @values[upper] >= needed { continue }

    budget.spend(:move_value, 1)
    @values[upper] = needed
    @violations.recheck(upper)
    for next in @links_by_lower.of[upper] { @pending.push_back(next) }
  }
}

// Follows the links that lowered a ceiling. They either end, or loop through the last decision.
fn Search.blame_for(self, stuck: Size, last: Size, edit budget: Budget) -> Blame {
  var blame = Set<Size>(), variable = stuck
  while @ceilings[variable].cause is some(link) {
    budget.spend(:trace_blame, 1)
    if link.decision == last and blame.has(last) { break }
    if link.decision is some(decision) { blame.add(decision) }
    variable = link.gap.upper
  }

  blame
}

// Takes decisions back until it finds one that's to blame and has a way left to try, and turns that
// one round. Returns false if there's none.
fn Search.backjump(edit self, take blame: Blame, edit budget: Budget) -> Bool {
  @has_gone_back = true
  while @decisions.pop() is some(decision) {
    @undo(decision)
    if not blame.swap_remove(@decisions.size) { continue }
    if decision.untried is some(gap) {
      @decisions.push(Decision { gap, untried: none, blame, trail_size: @trail.size })
      return true
    }

    budget.spend(:trace_blame, decision.blame.size)
    blame.add_all(decision.blame)
  }

  false
}

// The values stay as they are, since they still keep the gaps that remain.
fn Search.undo(edit self, decision: Decision) {
  @links_by_lower.remove(decision.gap.lower, @decisions.size)
  @links_by_upper.remove(decision.gap.upper, @decisions.size)
  for (variable, ceiling) in reverse @trail[decision.trail_size..] { @ceilings[variable] = ceiling }
  @trail.truncate(decision.trail_size)
}

// For each variable, the links that have it at one end.
type Links {
  of: List<List<Link>>,
  replaced: List<(Size, Link)> = [],  // Each is put back when that decision is undone.
}

// A run of values takes a decision for each, between the same two variables. Each implies those
// before it, so from this many on, it takes the place of the last.
const long_run = 16

fn Links.add(edit self, variable: Size, link: Link) {
  edit links = @of[variable]
  if link.decision is some(decision)
      and links.size >= long_run
      and links.last_items(long_run).all(earlier => earlier.gap.is_implied_by(link.gap)) {
    @replaced.push((decision, replace(edit links[links.size - 1], link)))
  } else {
    links.push(link)
  }
}

// Removes a variable's last link, which this decision added.
fn Links.remove(edit self, variable: Size, decision: Size) {
  _ = @of[variable].pop()
  if @replaced.last() is some((by, link)) and by == decision {
    @of[variable].push(link)
    _ = @replaced.pop()
  }
}
