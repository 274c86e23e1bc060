// Settles the Unequals of a long table in bulk. A sweep goes up the table once, moves each variable
// past the values that those before it rule out, and turns each such Unequal into a gap.
import graph
import ./bounds { Gap }
import ./budget { Budget }
import ./problem { Problem, Unequal, starting_values }

// Adds gaps that every solution keeps: if `a <= b` and `a != b`, then `a < b`. Returns none if that
// shows that there's no solution.
pub fn tighten(problem: Problem, edit budget: Budget) -> Problem? {
  add_gaps(problem, :forced, edit budget)
}

// Looks for a solution by moving variables up, even where they could have gone down. There may be
// one that it doesn't find.
pub fn guess(problem: Problem, edit budget: Budget) -> List<i128>? {
  guessed = try add_gaps(problem, :any, edit budget)
  values = starting_values(guessed.ranges, guessed.gaps, edit budget)
  if problem.is_violated_by(values) { none } else { values }
}

type Moves = forced | any

// One sweep is usually enough. What's left after this many is for the search.
const max_sweeps = 8

fn add_gaps(take problem: Problem, moves: Moves, edit budget: Budget) -> Problem? {
  for round in 0..max_sweeps {
    values = starting_values(problem.ranges, problem.gaps, edit budget)
    if not problem.is_violated_by(values) { break }

    var added = sweep(problem, values, moves, edit budget)
    if added.is_empty() and moves is :forced {
      downward = sweep(problem.mirrored(), values.map(value => -value), moves, edit budget)
      added = downward.map(gap => gap.mirrored())
    }

    // Tracing paths costs more than a sweep, so it waits until one sweep hasn't been enough. What
    // it finds doesn't depend on the values, so it's only done once.
    is_second_round = round == 1
    if is_second_round and moves is :forced { added.append(forced_nearby(problem, edit budget)) }
    if added.is_empty() { break }
    problem.gaps.append(added)
    problem.ranges = try bounds.narrow(problem.ranges, problem.gaps, edit budget)
  }

  problem
}

const paths_per_variable = 32
const gaps_per_step = 8

// A sweep only sees the Unequals that are violated, and settling those may just bring the next rows
// together. This finds each that a short path of gaps forces, whatever the values.
fn forced_nearby(problem: Problem, edit budget: Budget) -> List<Gap> {
  var gaps_from = List.filled(problem.ranges.size, List<Gap>()), added = List<Gap>()
  for gap in problem.gaps { gaps_from[gap.lower].push(gap) }

  var unsettled = Set.of(problem.unequals.flat_map(unequal => [unequal, unequal.turned()]))
  for lower in Set.of(unsettled.keys().map(unequal => unequal.right)) {
    var paths: List<Gap> = [Gap { lower, upper: lower, least: 0 }], next = 0
    while next < paths.size < paths_per_variable {
      Gap { upper, least, .. } = paths[next]
      for gap in gaps_from[upper].first_items(gaps_per_step) {
        paths.push(Gap { lower, upper: gap.upper, least: least + gap.least })
      }

      next += 1
    }

    budget.spend(:trace_path, paths.size)
    for path in paths {
      var least = path.least
      while unsettled.swap_remove(Unequal { left: path.upper, right: lower, offset: least }) {
        least += 1
      }

      if least > path.least { added.push(Gap { ..path, least }) }
    }
  }

  added
}

// A gap is tight if its upper variable is as low as it allows. A block is the variables in a loop
// of tight gaps, such as a `==` makes, which can only move together.
type Block {
  shift: i128 = 0,            // how far it has been moved up
  supports: List<Size> = [],  // earlier blocks, from which it has a tight gap
  is_lowest: Bool = false,    // whether no solution has it lower
}

type Sweep {
  values: [i128],  // before any shift
  block_of: List<Size>,
  blocks: List<Block>,
  credit: Int = 0,  // how many more supports may be traced
}

// Returns the gaps that it takes to move `values`, which keep the problem's own.
fn sweep(problem: Problem, values: [i128], moves: Moves, edit budget: Budget) -> List<Gap> {
  budget.spend(:sweep_rule, problem.size())
  var state = Sweep.new(problem, values), added = List<Gap>()
  for block, rules in state.rules_from_earlier(problem) {
    state.keep_gaps(block, rules.gaps)

    // The block meets its Unequals in this order as it moves up.
    unequals = rules.unequals.sorted_by(it => state.value(it.right) + it.offset - values[it.left])
    for Unequal { left, right, offset } in unequals {
      if state.value(left) != state.value(right) + offset { continue }
      rival = state.block_of[right]
      is_above_constant = problem.ranges[right].is_single() and state.blocks[block].is_lowest
      if moves is :any or is_above_constant or state.rests_on(block, rival, edit budget) {
        added.push(Gap { lower: right, upper: left, least: offset + 1 })
        state.place(block, [rival], state.blocks[block].shift + 1)
      }
    }
  }

  added
}

fn Sweep.new(problem: Problem, values: [i128]) -> Sweep {
  var block_of = List.filled(values.size, Size(0)), blocks = List<Block>()
  for block, variables in blocks_in_order(problem, values) {
    for variable in variables { block_of[variable] = block }
    blocks.push(Block { is_lowest: variables.any(it => values[it] == problem.ranges[it].low) })
  }

  Sweep { values, block_of, blocks }
}

// What earlier blocks ask of one, which is the upper side of each gap and the left of each Unequal.
type Rules { gaps: List<Gap> = [], unequals: List<Unequal> = [] }

fn Sweep.rules_from_earlier(self, problem: Problem) -> List<Rules> {
  var rules = List.filled(@blocks.size, Rules {})
  for gap in problem.gaps {
    if @block_of[gap.lower] < @block_of[gap.upper] { rules[@block_of[gap.upper]].gaps.push(gap) }
  }

  for unequal in problem.unequals {
    (left, right) = (@block_of[unequal.left], @block_of[unequal.right])
    if left >= right { rules[left].unequals.push(unequal) }
    if right > left { rules[right].unequals.push(unequal.turned()) }
  }

  rules
}

// A block comes after those that push it up: by a tight gap, or by one that's in no loop. Otherwise
// those with more room come later, and so are the ones to move, as in the search.
fn blocks_in_order(problem: Problem, values: [i128]) -> List<List<Size>> {
  gaps = problem.gaps.filter(gap => not problem.ranges[gap.upper].is_single())
  loop_of = bounds.graph_of(values.size, gaps).strongly_connected_components().labels
  pushes = gaps.filter(gap => {
    values[gap.upper] == values[gap.lower] + gap.least or loop_of[gap.upper] != loop_of[gap.lower]
  })

  variables =
    List.filled_by(values.size, i => Size(i)).sorted_by(it => problem.ranges[it].high - values[it])
  graph.strongly_connected_components(variables, pushes.map(gap => (gap.upper, gap.lower)))
}

fn Sweep.value(self, variable: Size) -> i128 {
  @values[variable] + @blocks[@block_of[variable]].shift
}

// Moves a block as far as the gaps from earlier blocks push it.
fn Sweep.keep_gaps(edit self, block: Size, gaps: [Gap]) {
  @credit += credit_per_step
  needs =
    gaps.map(gap => (@block_of[gap.lower], @value(gap.lower) + gap.least - @values[gap.upper]))
  shift = max(needs.map(need => need.1).max() else 0, 0)
  @place(block, needs.filter(need => need.1 == shift).map(need => need.0), shift)
}

fn Sweep.place(edit self, block: Size, take supports: List<Size>, shift: i128) {
  is_lowest = (shift == 0 and @blocks[block].is_lowest) or supports.any(it => @blocks[it].is_lowest)
  @blocks[block] = Block { shift, supports, is_lowest }
}

// Tracing is paid for by each block and each question, so it stays in step with the table's length.
// With no credit left, a gap that's forced is missed. The search or a guess then settles that
// Unequal, and may choose other numbers.
const credit_per_step = 32

// Returns true only if tight gaps lead up from `rival` to `block`, which then can't pass below it.
fn Sweep.rests_on(edit self, block: Size, rival: Size, edit budget: Budget) -> Bool {
  if block == rival { return true }

  @credit += credit_per_step
  var reached = Set.of([block]), pending = Deque.of([block])
  while pending.pop_front() is some(next) {
    for support in @blocks[next].supports {
      if support == rival { return true }
      if @credit == 0 { return false }
      @credit -= 1
      budget.spend(:trace_path, 1)
      if support > rival and reached.add(support) { pending.push_back(support) }
    }
  }

  false
}
