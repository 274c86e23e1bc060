// Narrows the ranges of variables that have to keep certain distances from each other.
import graph { Graph }
import ./budget { Budget }

pub data Range { low: i128, high: i128 }

pub fn Range.is_single(self) -> Bool { @low == @high }
pub fn Range.nearest_zero(self) -> i128 { i128(0).clamp(@low, @high) }

// Says that `upper >= lower + least`, for two variables. `least` may be negative.
pub data Gap { lower: Size, upper: Size, least: i128 }

// Returns the lowest and the highest value that each variable has in any solution, or none if there
// is no solution. All of the lowest values together are a solution, and so are all of the highest.
pub fn narrow(ranges: [Range], gaps: [Gap], edit budget: Budget) -> List<Range>? {
  lows = try raise(ranges.map(range => range.low), gaps, edit budget)
  if range_is_exceeded(ranges, lows) { return none }

  // The highest values are the lowest values of the same problem, seen in a mirror.
  mirrored = gaps.map(gap => Gap { ..gap, lower: gap.upper, upper: gap.lower })
  negated_highs = try raise(ranges.map(range => -range.high), mirrored, edit budget)
  List.filled_by(ranges.size, i => Range { low: lows[i], high: -negated_highs[i] })
}

fn range_is_exceeded(ranges: [Range], values: [i128]) -> Bool {
  for i, range in ranges {
    if values[i] > range.high { return true }
  }

  false
}

// Raises values as little as it can to keep every gap. Returns none if the gaps form a loop that no
// values could keep, such as `a < b < a`.
//
// This is the Bellman-Ford algorithm. It sweeps both ways through a depth-first order, so a chain
// of any length settles in a few sweeps.
pub fn raise(take values: List<i128>, gaps: [Gap], edit budget: Budget) -> List<i128>? {
  budget.spend(:sort_rule, values.size + gaps.size)
  var sweep = in_depth_first_order(values.size, gaps)
  var raised_by: List<Size?> = List.filled(values.size, none)
  loop {
    budget.spend(:sweep_rule, values.size + gaps.size)
    var has_changed = false
    for gap in sweep {
      needed = values[gap.lower] + gap.least
      if values[gap.upper] < needed {
        values[gap.upper] = needed
        raised_by[gap.upper] = gap.lower
        has_changed = true
      }
    }

    if not has_changed { return values }
    if has_loop(raised_by) { return none }
    sweep.reverse()
  }
}

// Sorts the gaps so that, loops apart, those that raise a variable come before those that it
// raises.
fn in_depth_first_order(variable_count: Size, gaps: [Gap]) -> List<Gap> {
  edges = Graph.from_edges(variable_count, gaps.map(gap => (Int(gap.lower), Int(gap.upper))))
    else panic("each gap is between two of the variables")

  var rank = List.filled(variable_count, 0)
  for finished, variable in edges.postorder(List.filled_by(variable_count, i => i)) {
    rank[variable] = -finished
  }

  gaps.sorted_by(gap => rank[gap.lower])
}

// Returns whether a variable was raised, through others, by itself. It would then rise for ever.
fn has_loop(raised_by: [Size?]) -> Bool {
  var reached_from: List<Size?> = List.filled(raised_by.size, none)
  for start in 0..raised_by.size {
    var next: Size? = start
    while next is some(variable) {
      if reached_from[variable] == start { return true }
      if reached_from[variable] is not none { break }
      reached_from[variable] = start
      next = raised_by[variable]
    }
  }

  false
}
