// The graph that decisions.stet passes changes along. It has an edge for each of a problem's gaps,
// and for each decision that stands.
import ./bounds { Gap }
import ./problem { Problem }

// A gap, and the decision that added it, if one did.
pub data Edge { gap: Gap, decision: Size? }

// For each variable, the edges that have it at one end.
pub type Edges {
  pub readonly of: List<List<Edge>>,
  may_replace: Bool,
  replaced: List<(Size, Edge)> = [],  // Each is put back when that decision is undone.
}

pub fn Edges.new(problem: Problem) -> Edges {
  Edges { of: List.filled(problem.ranges.size, []), may_replace: problem.may_have_long_runs() }
}

// A run of values takes a decision for each, between the same two variables. Each implies those
// before it, so from this many on, it takes the place of the last.
const long_run = 16

pub fn Edges.add(edit self, variable: Size, edge: Edge) {
  edit edges = @of[variable]
  if @may_replace
      and edge.decision is some(decision)
      and edges.size >= long_run
      and edges.last_items(long_run).all(earlier => earlier.gap.is_implied_by(edge.gap)) {
    @replaced.push((decision, replace(edit edges[edges.size - 1], edge)))
  } else {
    edges.push(edge)
  }
}

// Removes a variable's last edge, which this decision added.
pub fn Edges.remove(edit self, variable: Size, decision: Size) {
  _ = @of[variable].pop()
  if @replaced.last() is some((by, edge)) and by == decision {
    @of[variable].push(edge)
    _ = @replaced.pop()
  }
}
