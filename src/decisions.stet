// Solves a problem by deciding which of two variables is the greater.
//
// It starts from values that keep the gaps. While two that have to differ are equal, it decides
// which is the greater, and adds that as one more gap. At a dead end it goes back to the latest
// decision that had a part in it (conflict-directed backjumping). It never tries values one by one,
// so the width of a range costs nothing.
import ./bounds { Gap }
import ./budget { Budget }
import ./drag { Drag, Spare }
import ./edges { Edge, Edges }
import ./problem { Problem, Progress, Unequal, starting_values }
import ./violations { Violations }

// Positions in Decisions.stack. The gaps of those decisions can't all be kept.
type Blame = Set<Size>

type Decision {
  gap: Gap,
  untried: Gap?,         // the other way round, until this way has failed
  blame: Blame = Set(),  // why the first way failed, once it has
  trail_size: Size,
  owner: Size,  // a variable in the group that it's about
  drag_before: Int,
}

// The highest value that a variable can have, and the edge that lowered it last.
type Ceiling { value: i128, cause: Edge? = none }

pub type Decisions {
  problem: read Problem,
  values: List<i128>,  // always keep every edge, and are never above their ceilings
  ceilings: List<Ceiling>,
  edges_by_lower: Edges,
  edges_by_upper: Edges,
  violations: Violations,
  pending: Deque<Edge> = Deque(),  // edges that a change has yet to be passed along
  stack: List<Decision> = [],
  trail: List<(Size, Ceiling)> = [],  // what the ceilings were before the decisions
  pub readonly has_gone_back: Bool = false,
  edges_followed: Int = 0,
  own_gaps_followed: Int = 0,  // those edges that no decision added
  pub readonly drag: Drag,     // of the decisions that stand
}

pub fn Decisions.new(problem: Problem, spare: Spare, edit budget: Budget) -> Decisions {
  budget.spend(:index_rule, problem.size())
  Problem { ranges, gaps, .. } = problem
  var decisions = Decisions {
    problem,
    drag: Drag.new(problem, spare),
    values: starting_values(ranges, gaps, edit budget),
    ceilings: ranges.map(range => Ceiling { value: range.high }),
    edges_by_lower: Edges.new(problem),
    edges_by_upper: Edges.new(problem),
    violations: Violations.new(problem),
  }

  for gap in gaps { decisions.add_edge(Edge { gap, decision: none }) }

  decisions
}

// Returns a rough count, for the race.
pub fn Decisions.rules_read(self) -> Int { @edges_followed + @violations.rules_read }

fn Decisions.add_edge(edit self, edge: Edge) {
  @edges_by_lower.add(edge.gap.lower, edge)
  @edges_by_upper.add(edge.gap.upper, edge)
}

pub fn Decisions.step(edit self, edit budget: Budget) -> Progress {
  unequal = @next_violation(edit budget) else return :solved(@values)
  if @drag.is_too_great(@problem.owner(unequal)) { return :dragged }
  if @separate(unequal, edit budget) { :running } else { :impossible }
}

// How far decisions come before their first dead end. `dragged` has a variable of each group that
// was set aside on the way.
pub type Opening =
  | solved(List<i128>)
  | impossible
  | partly_solved(values: List<i128>, dragged: Set<Size>)  // The values suit only the other groups.
  | dead_end(dragged: Set<Size>)

// Each Unequal takes one decision at most, so this needs no limit.
pub fn decide_until_dead_end(problem: Problem, spare: Spare, edit budget: Budget) -> Opening {
  var decisions = Decisions.new(problem, spare, edit budget), dragged = Set<Size>()
  while decisions.next_violation(edit budget) is some(unequal) {
    owner = problem.owner(unequal)
    if decisions.drag.is_too_great(owner) {
      dragged.add(owner)
      decisions.violations.skip()
      continue
    }

    if not decisions.separate(unequal, edit budget) { return :impossible }
    if decisions.has_gone_back { return :dead_end(dragged) }
  }

  values = take decisions.values
  if dragged.is_empty() { :solved(values) } else { :partly_solved(values, dragged) }
}

fn Decisions.next_violation(edit self, edit budget: Budget) -> Unequal? {
  @violations.next(@values, edit @drag, edit budget)
}

// Decides which side is the greater. Returns false if that shows that there's no solution.
fn Decisions.separate(edit self, unequal: Unequal, edit budget: Budget) -> Bool {
  Unequal { left, right, offset } = unequal
  var first = Gap { lower: right, upper: left, least: offset + 1 }
  var second = Gap { lower: left, upper: right, least: 1 - offset }
  if @headroom(right) >= @headroom(left) { swap(edit first, edit second) }

  owner = @problem.owner(unequal)
  drag_before = @drag.used(owner)
  @stack.push(Decision { gap: first, untried: second, trail_size: @trail.size, owner, drag_before })

  while @apply_last_decision(edit budget) is some(blame) {
    if not @backjump(blame, edit budget) { return false }
  }

  true
}

fn Decisions.headroom(self, variable: Size) -> i128 {
  @ceilings[variable].value - @values[variable]
}

// Returns the decisions to blame if the gap can't be kept.
fn Decisions.apply_last_decision(edit self, edit budget: Budget) -> Blame? {
  budget.spend(:decide, 1)
  last = @stack.size - 1
  edge = Edge { gap: @stack[last].gap, decision: last }
  @add_edge(edge)
  (edges_before, own_gaps_before) = (@edges_followed, @own_gaps_followed)
  if @lower_ceilings(edge, edit budget) is some(stuck) {
    return @blame_for(stuck, last, edit budget)
  }

  // The ceilings are a solution, and the lesser of two solutions is one too. So this keeps the
  // older gaps, and nothing that's raised afterwards can pass its ceiling.
  for (variable, _) in @trail[@stack[last].trail_size..] {
    if @values[variable] > @ceilings[variable].value {
      @values[variable] = @ceilings[variable].value
      @violations.recheck(variable)
    }
  }

  @raise_values(edge, edit budget)
  @drag.charge(
    @stack[last].owner,
    rule_count: @edges_followed - edges_before,
    own_gap_count: @own_gaps_followed - own_gaps_before,
  )

  none
}

// Returns a variable that's left with no value, or whose ceiling would fall for ever.
fn Decisions.lower_ceilings(edit self, added: Edge, edit budget: Budget) -> Size? {
  @pending.push_back(added)
  while @pending.pop_front() is some(edge) {
    @count_edge(edge, edit budget)
    Gap { lower, upper, least } = edge.gap
    limit = @ceilings[upper].value - least
    if @ceilings[lower].value <= limit { continue }

    budget.spend(:move_value, 1)
    @trail.push((lower, replace(edit @ceilings[lower], Ceiling { value: limit, cause: edge })))
    if lower == added.gap.upper or limit < @problem.ranges[lower].low {
      @pending.clear()
      return lower
    }

    for next in @edges_by_upper.of[lower] { @pending.push_back(next) }
  }

  none
}

fn Decisions.raise_values(edit self, added: Edge, edit budget: Budget) {
  @pending.push_back(added)
  while @pending.pop_front() is some(edge) {
    @count_edge(edge, edit budget)
    Gap { lower, upper, least } = edge.gap
    needed = @values[lower] + least
    if @values[upper] >= needed { continue }

    budget.spend(:move_value, 1)
    @values[upper] = needed
    @violations.recheck(upper)
    for next in @edges_by_lower.of[upper] { @pending.push_back(next) }
  }
}

fn Decisions.count_edge(edit self, edge: Edge, edit budget: Budget) {
  budget.spend(:follow_edge, 1)
  @edges_followed += 1
  if edge.decision is none { @own_gaps_followed += 1 }
}

// Follows the edges that lowered a ceiling. They either end, or loop through the last decision.
fn Decisions.blame_for(self, stuck: Size, last: Size, edit budget: Budget) -> Blame {
  var blame = Set<Size>(), variable = stuck
  while @ceilings[variable].cause is some(edge) {
    budget.spend(:trace_blame, 1)
    if edge.decision == last and blame.has(last) { break }
    if edge.decision is some(decision) { blame.add(decision) }
    variable = edge.gap.upper
  }

  blame
}

// Takes decisions back until it finds one that's to blame and has a way left to try, and turns that
// one round. Returns false if there's none.
fn Decisions.backjump(edit self, take blame: Blame, edit budget: Budget) -> Bool {
  @has_gone_back = true
  while @stack.pop() is some(decision) {
    @undo(decision)
    if not blame.swap_remove(@stack.size) { continue }
    if decision.untried is some(gap) {
      @stack.push(Decision { ..decision, gap, untried: none, blame })
      return true
    }

    budget.spend(:trace_blame, decision.blame.size)
    blame.add_all(decision.blame)
  }

  false
}

// The values stay as they are, since they still keep the gaps that remain.
fn Decisions.undo(edit self, decision: Decision) {
  @edges_by_lower.remove(decision.gap.lower, @stack.size)
  @edges_by_upper.remove(decision.gap.upper, @stack.size)
  for (variable, ceiling) in reverse @trail[decision.trail_size..] { @ceilings[variable] = ceiling }
  @trail.truncate(decision.trail_size)
  @drag.set_used(decision.owner, decision.drag_before)
}
