// Chooses values that keep every gap and avoid every forbidden equality.
//
// It starts from values that keep the gaps. While two that have to differ are equal, it decides
// which is the greater, and adds that as one more gap. At a dead end it goes back to the latest
// decision that had a part in it (conflict-directed backjumping). It never tries values one by one,
// so the width of a range costs nothing.
//
// That's slow when there are few values to go round. So once it has met a dead end, it's raced
// against the search in trials.stet, which does try values.
//
// It's slow too when each decision moves the rest of a table. So a piece of the problem that's
// dragged along like that (drag.stet) is set aside, and given to shortcuts.stet.
import ./bounds { Gap }
import ./budget { Budget, Undecided }
import ./drag { Drag }
import ./problem { Outcome, Problem, Unequal, starting_values }
import ./shortcuts
import ./trials { Trials }
import ./violations { Violations }

// A shortcut may choose other values than the search would have, so it's usually put off.
pub type Wanted = usual_values | any_values

// Returns none if there's no solution, and fails if it can't tell within the budget.
pub fn choose_values(problem: Problem, wanted: Wanted, edit budget: Budget) -> List<i128>?
    fails Undecided {
  if problem.unequals.is_empty() {
    return starting_values(problem.ranges, problem.gaps, edit budget)
  }

  spare = if wanted is :usual_values { drag.usual_spare(problem) } else { 0 }
  match solve_by_pieces(problem, spare, :tighten, edit budget) {
    :solved(values) => values
    :impossible => none
    :unfinished => fail Undecided {}
  }
}

// What to try next, if a piece is dragged.
type Shortcut = tighten | guess

fn solve_by_pieces(
  problem: Problem,
  take spare: Int?,
  shortcut: Shortcut,
  edit budget: Budget,
) -> Outcome {
  // Most problems have no dead end. Up to the first, each Unequal takes one decision at most.
  var search = Search.new(problem, spare, edit budget)
  while not search.has_gone_back {
    outcome = search.step(edit budget)
    if outcome is :solved(_) and not search.set_aside.is_empty() { break }
    if outcome is not :unfinished { return outcome }
  }

  Search { values: found_so_far, set_aside, has_gone_back, .. } = take search
  var values = if has_gone_back {
    starting_values(problem.ranges, problem.gaps, edit budget)
  } else {
    found_so_far
  }

  var is_undecided = false
  for piece in problem.pieces() {
    budget.spend(:make_rule, piece.problem.size())
    is_set_aside = piece.variables.any((variable, _) => set_aside.has(variable))
    if not is_set_aside and not has_gone_back { continue }

    raced = if is_set_aside { none } else { race(piece.problem, edit spare, edit budget) }
    match raced else take_shortcut(piece.problem, shortcut, edit budget) {
      :solved(found) => for variable, number in piece.variables { values[variable] = found[number] }
      :impossible => return :impossible
      :unfinished => is_undecided = true  // A later piece may still be impossible.
    }
  }

  if is_undecided { :unfinished } else { :solved(values) }
}

fn take_shortcut(problem: Problem, shortcut: Shortcut, edit budget: Budget) -> Outcome {
  match shortcut {
    :tighten => {
      tightened = shortcuts.tighten(problem, edit budget) else return :impossible
      solve_by_pieces(tightened, 0, :guess, edit budget)
    }
    :guess => {
      values = shortcuts.guess(problem, edit budget)
        else return solve_by_pieces(problem, none, :guess, edit budget)
      :solved(values)
    }
  }
}

// Each way to search is quick on some problems that would take the other for ever. So they take
// turns, by a count of their work and not by the clock, which keeps the answer the same each time.
//
// Size alone mustn't make it give up. So each piece has the whole limit, which doesn't run while
// either search is getting on with no dead end, and leaves out the work that its size accounts for.
//
// Returns none if the piece is dragged, and takes what it has used from `spare`.
fn race(problem: Problem, edit spare: Int?, edit budget: Budget) -> Outcome? {
  var search = Search.new(problem, spare, edit budget)
  var trials = Trials.new(problem), spent_before = budget.spent
  allowance = allowance_for(problem)
  loop {
    is_search_next = search.work() <= trials.work()
    outcome = if is_search_next { search.step(edit budget) } else { trials.step(edit budget) }
    spare = search.drag.spare
    if not search.set_aside.is_empty() { return none }
    if outcome is not :unfinished { return outcome }

    if not search.has_gone_back or trials.is_advancing() {
      spent_before = budget.spent
    } else if not budget.allows_search(budget.spent - spent_before - allowance) {
      budget.give_up_search()
      return :unfinished
    }
  }
}

// About what it costs to take a rule through a round of trials, and the other search's turn.
const pass_cost = 50

// Allows a hundred passes through the problem, and more if its variables have many rivals. Ids that
// all differ take a pass or two for each id, even if few guesses are wrong.
fn allowance_for(problem: Problem) -> Int {
  passes = 100 + 4 * problem.unequals.size / problem.ranges.size
  passes * problem.size() * pass_cost
}

// Positions in Search.decisions. The gaps of those decisions can't all be kept.
type Blame = Set<Size>

type Decision {
  gap: Gap,
  untried: Gap?,         // the other way round, until this way has failed
  blame: Blame = Set(),  // why the first way failed, once it has
  trail_size: Size,
  owner: Size,  // a variable in the piece that it's about
  drag_before: Int,
}

// A gap, and the decision that added it, if one did.
type Link { gap: Gap, decision: Size? }

// The highest value that a variable can have, and the link that lowered it last.
type Ceiling { value: i128, cause: Link? = none }

type Search {
  problem: read Problem,
  values: List<i128>,  // always keep every link, and are never above their ceilings
  ceilings: List<Ceiling>,
  links_by_lower: Links,
  links_by_upper: Links,
  violations: Violations,
  pending: Deque<Link> = Deque(),  // links that a change has yet to be passed along
  decisions: List<Decision> = [],
  trail: List<(Size, Ceiling)> = [],  // what the ceilings were before the decisions
  has_gone_back: Bool = false,
  links_followed: Int = 0,
  gaps_followed: Int = 0,        // those links that no decision added
  drag: Drag,                    // of the decisions that stand
  set_aside: Set<Size> = Set(),  // variables in dragged pieces, whose values are no solution
}

fn Search.new(problem: Problem, spare: Int?, edit budget: Budget) -> Search {
  budget.spend(:index_rule, problem.size())
  Problem { ranges, gaps, .. } = problem
  var search = Search {
    problem,
    drag: Drag.new(problem, spare),
    values: starting_values(ranges, gaps, edit budget),
    ceilings: ranges.map(range => Ceiling { value: range.high }),
    links_by_lower: Links.new(problem),
    links_by_upper: Links.new(problem),
    violations: Violations.new(problem),
  }

  for gap in gaps { search.add_link(Link { gap, decision: none }) }

  search
}

// Returns about how many rules it has looked at.
fn Search.work(self) -> Int { @links_followed + @violations.work }

fn Search.add_link(edit self, link: Link) {
  @links_by_lower.add(link.gap.lower, link)
  @links_by_upper.add(link.gap.upper, link)
}

fn Search.step(edit self, edit budget: Budget) -> Outcome {
  unequal = @violations.next(@values, edit @drag, edit budget) else return :solved(@values)
  owner = @problem.owner(unequal)
  if @drag.is_too_great(owner) {
    @set_aside.add(owner)
    @violations.skip()
    return :unfinished
  }

  if @separate(unequal, edit budget) { :unfinished } else { :impossible }
}

// Decides which side is the greater. Returns false if that shows that there's no solution.
fn Search.separate(edit self, unequal: Unequal, edit budget: Budget) -> Bool {
  Unequal { left, right, offset } = unequal
  var first = Gap { lower: right, upper: left, least: offset + 1 }
  var second = Gap { lower: left, upper: right, least: 1 - offset }
  if @headroom(right) >= @headroom(left) { swap(edit first, edit second) }

  owner = @problem.owner(unequal)
  drag_before = @drag.used(owner)
  @decisions.push(Decision {
    gap: first,
    untried: second,
    trail_size: @trail.size,
    owner,
    drag_before,
  })

  while @apply_last_decision(edit budget) is some(blame) {
    if not @backjump(blame, edit budget) { return false }
  }

  true
}

fn Search.headroom(self, variable: Size) -> i128 { @ceilings[variable].value - @values[variable] }

// Returns the decisions to blame if the gap can't be kept.
fn Search.apply_last_decision(edit self, edit budget: Budget) -> Blame? {
  budget.spend(:decide, 1)
  last = @decisions.size - 1
  link = Link { gap: @decisions[last].gap, decision: last }
  @add_link(link)
  (links_before, gaps_before) = (@links_followed, @gaps_followed)
  if @lower_ceilings(link, edit budget) is some(stuck) {
    return @blame_for(stuck, last, edit budget)
  }

  // The ceilings are a solution, and the lesser of two solutions is one too. So this keeps the
  // older gaps, and nothing that's raised afterwards can pass its ceiling.
  for (variable, _) in @trail[@decisions[last].trail_size..] {
    if @values[variable] > @ceilings[variable].value {
      @values[variable] = @ceilings[variable].value
      @violations.recheck(variable)
    }
  }

  @raise_values(link, edit budget)
  @drag.charge(@decisions[last].owner, @gaps_followed - gaps_before, @links_followed - links_before)
  none
}

// Returns a variable that's left with no value, or whose ceiling would fall for ever.
fn Search.lower_ceilings(edit self, added: Link, edit budget: Budget) -> Size? {
  @pending.push_back(added)
  while @pending.pop_front() is some(link) {
    @count_link(link, edit budget)
    Gap { lower, upper, least } = link.gap
    limit = @ceilings[upper].value - least
    if @ceilings[lower].value <= limit { continue }

    budget.spend(:move_value, 1)
    @trail.push((lower, replace(edit @ceilings[lower], Ceiling { value: limit, cause: link })))
    if lower == added.gap.upper or limit < @problem.ranges[lower].low {
      @pending.clear()
      return lower
    }

    for next in @links_by_upper.of[lower] { @pending.push_back(next) }
  }

  none
}

fn Search.raise_values(edit self, added: Link, edit budget: Budget) {
  @pending.push_back(added)
  while @pending.pop_front() is some(link) {
    @count_link(link, edit budget)
    Gap { lower, upper, least } = link.gap
    needed = @values[lower] + least
    if @values[upper] >= needed { continue }

    budget.spend(:move_value, 1)
    @values[upper] = needed
    @violations.recheck(upper)
    for next in @links_by_lower.of[upper] { @pending.push_back(next) }
  }
}

fn Search.count_link(edit self, link: Link, edit budget: Budget) {
  budget.spend(:follow_link, 1)
  @links_followed += 1
  if link.decision is none { @gaps_followed += 1 }
}

// Follows the links that lowered a ceiling. They either end, or loop through the last decision.
fn Search.blame_for(self, stuck: Size, last: Size, edit budget: Budget) -> Blame {
  var blame = Set<Size>(), variable = stuck
  while @ceilings[variable].cause is some(link) {
    budget.spend(:trace_blame, 1)
    if link.decision == last and blame.has(last) { break }
    if link.decision is some(decision) { blame.add(decision) }
    variable = link.gap.upper
  }

  blame
}

// Takes decisions back until it finds one that's to blame and has a way left to try, and turns that
// one round. Returns false if there's none.
fn Search.backjump(edit self, take blame: Blame, edit budget: Budget) -> Bool {
  @has_gone_back = true
  while @decisions.pop() is some(decision) {
    @undo(decision)
    if not blame.swap_remove(@decisions.size) { continue }
    if decision.untried is some(gap) {
      @decisions.push(Decision { ..decision, gap, untried: none, blame })
      return true
    }

    budget.spend(:trace_blame, decision.blame.size)
    blame.add_all(decision.blame)
  }

  false
}

// The values stay as they are, since they still keep the gaps that remain.
fn Search.undo(edit self, decision: Decision) {
  @links_by_lower.remove(decision.gap.lower, @decisions.size)
  @links_by_upper.remove(decision.gap.upper, @decisions.size)
  for (variable, ceiling) in reverse @trail[decision.trail_size..] { @ceilings[variable] = ceiling }
  @trail.truncate(decision.trail_size)
  @drag.set_used(decision.owner, decision.drag_before)
}

// For each variable, the links that have it at one end.
type Links {
  of: List<List<Link>>,
  may_replace: Bool,
  replaced: List<(Size, Link)> = [],  // Each is put back when that decision is undone.
}

fn Links.new(problem: Problem) -> Links {
  Links { of: List.filled(problem.ranges.size, []), may_replace: problem.may_have_long_runs() }
}

// A run of values takes a decision for each, between the same two variables. Each implies those
// before it, so from this many on, it takes the place of the last.
const long_run = 16

fn Links.add(edit self, variable: Size, link: Link) {
  edit links = @of[variable]
  if @may_replace
      and link.decision is some(decision)
      and links.size >= long_run
      and links.last_items(long_run).all(earlier => earlier.gap.is_implied_by(link.gap)) {
    @replaced.push((decision, replace(edit links[links.size - 1], link)))
  } else {
    links.push(link)
  }
}

// Removes a variable's last link, which this decision added.
fn Links.remove(edit self, variable: Size, decision: Size) {
  _ = @of[variable].pop()
  if @replaced.last() is some((by, link)) and by == decision {
    @of[variable].push(link)
    _ = @replaced.pop()
  }
}
