// Narrows the ranges of variables that have to keep certain distances from each other.
import graph { Graph }
import ./budget { Budget }

pub data Range { low: i128, high: i128 }

pub fn Range.is_single(self) -> Bool { @low == @high }
pub fn Range.nearest_zero(self) -> i128 { i128(0).clamp(@low, @high) }

// Says that `upper >= lower + least`, for two variables. `least` may be negative.
pub data Gap { lower: Size, upper: Size, least: i128 }

pub fn Gap.is_implied_by(self, other: Gap) -> Bool {
  @lower == other.lower and @upper == other.upper and @least <= other.least
}

// In a mirror, each value is negated.
pub fn Range.mirrored(self) -> Range { Range { low: -@high, high: -@low } }
pub fn Gap.mirrored(self) -> Gap { Gap { lower: @upper, upper: @lower, least: @least } }

// Returns the lowest and the highest value that each variable has in any solution, or none if there
// is no solution. All of the lowest values together are a solution, and so are all of the highest.
pub fn narrow(ranges: [Range], gaps: [Gap], edit budget: Budget) -> List<Range>? {
  lows = try lowest_values(ranges, gaps, edit budget)

  // The highest values are the lowest values of the same problem, seen in a mirror.
  mirrored = gaps.map(gap => gap.mirrored())
  negated_highs = try lowest_values(ranges.map(range => range.mirrored()), mirrored, edit budget)
  List.filled_by(ranges.size, i => Range { low: lows[i], high: -negated_highs[i] })
}

// Returns the lowest values that keep every gap. Returns none if one would be above its range, or
// the gaps form a loop that no values could keep, such as `a < b < a`.
//
// This is the Bellman-Ford algorithm, with Tarjan's way to avoid wasted work. When a variable is
// raised, all that it has raised will be raised again, so those wait until then. Waves that run
// along a table thus merge, in whatever order they start.
pub fn lowest_values(ranges: [Range], gaps: [Gap], edit budget: Budget) -> List<i128>? {
  budget.spend(:sort_rule, ranges.size + gaps.size)
  sorted = gaps.sorted_by(gap => gap.lower)
  edges = graph_of(ranges.size, sorted)

  // Variables that can raise each other are settled together, after all others that can raise them.
  // A constant is never raised, so it joins no others.
  components = edges
    .filter_edges((_, edge) => not ranges[edge.target].is_single())
    .strongly_connected_components()
  nodes = List.filled_by(ranges.size, i => {
    Range { low, high } = ranges[i]
    (first, end) = (edges.first_edge(i), edges.first_edge(i + 1))
    Node { value: low, high, component: components.labels[i], first, next: first, end }
  })

  var rise = Rise { gaps: sorted, nodes }
  for component in reverse 0..components.count {
    for member in reverse components.members(component) { rise.queue(member) }
    if not rise.settle(edit budget) { return none }
  }

  rise.nodes.map(node => node.value)
}

// Has an edge for each gap, from its lower variable.
pub fn graph_of(variable_count: Size, gaps: [Gap]) -> Graph {
  Graph.from_edges(variable_count, gaps.map(gap => (Int(gap.lower), Int(gap.upper))))
    else panic("each gap is between two of the variables")
}

type Rise {
  gaps: [Gap],  // in the order of their lower variables
  nodes: List<Node>,
  turns: Deque<(Size, i128)> = Deque(),  // variables with gaps to follow, and from which value
  to_outdate: List<Size> = [],           // is only kept here to be reused
}

// A variable. Of its gaps, `first..next` have been followed from this value, and `next..end`
// haven't.
type Node {
  value: i128,
  high: i128,
  component: u32,
  first: Size,
  next: Size,
  end: Size,
  raised_by: Size? = none,    // unless that one has been raised since
  is_outdated: Bool = false,  // It's sure to be raised again.
}

fn Rise.queue(edit self, variable: Size) {
  node = @nodes[variable]
  if node.next < node.end { @turns.push_back((variable, node.value)) }
}

const gaps_per_turn = 8

// Returns false if there's no solution. The turns are kept fair, so that no wave gets far ahead of
// one that will replace it: a variable that's raised goes to the back, and a turn follows only a
// few gaps, even if the variable has one for each row of a table.
fn Rise.settle(edit self, edit budget: Budget) -> Bool {
  while @turns.pop_front() is some((variable, queued_value)) {
    Node { value, next, end, is_outdated, .. } = @nodes[variable]
    if is_outdated or value != queued_value { continue }

    stop = min(end, next + gaps_per_turn)
    budget.spend(:follow_gap, stop - next)
    @nodes[variable].next = stop
    @queue(variable)
    for position in next..stop {
      if not @keep(@gaps[position], edit budget) { return false }
    }
  }

  true
}

// Raises a gap's upper variable, if it's too low. Returns false if there's no solution.
fn Rise.keep(edit self, gap: Gap, edit budget: Budget) -> Bool {
  Gap { lower, upper, least } = gap
  needed = @nodes[lower].value + least
  if @nodes[upper].value >= needed { return true }
  if needed > @nodes[upper].high { return false }

  budget.spend(:raise_value, 1)
  @outdate(upper)
  if @nodes[lower].is_outdated { return false }  // It raised itself, and would for ever.

  @nodes[upper] = Node { ..@nodes[upper], value: needed, raised_by: lower, is_outdated: false }
  if @nodes[upper].component == @nodes[lower].component { @queue(upper) }
  true
}

// Marks a variable and all that it has raised, through others too. This only looks at gaps that
// have been followed, so its work has been counted with theirs.
fn Rise.outdate(edit self, root: Size) {
  @to_outdate.push(root)
  while @to_outdate.pop() is some(variable) {
    Node { first, next, .. } = @nodes[variable]
    @nodes[variable] = Node { ..@nodes[variable], next: first, raised_by: none, is_outdated: true }
    for gap in @gaps[first..next] {
      if @nodes[gap.upper].raised_by == variable { @to_outdate.push(gap.upper) }
    }
  }
}
