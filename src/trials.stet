// Solves a problem by trying values, as one would a sudoku. It fixes the variable that has the
// fewest left, works out what that leaves for the others, and goes back if it's not enough.
import ./bounds { Range }
import ./budget { Budget }
import ./crowds { Crowds, Domain }
import ./problem { Problem, Progress, Unequal }

// A part of a variable's range, which is to be tried once the trail is back to this size.
type Trial { variable: Size, range: Range, trail_size: Size }

pub type Trials {
  problem: read Problem,
  crowds: Crowds,
  contested: List<Size>,  // the variables that are in an Unequal
  ranges: List<Range>,
  untried: List<Trial> = [],        // the last is next
  trail: List<(Size, Range)> = [],  // what the ranges were before each change
  rounds: Int = 0,                  // how many times it has been through the problem
  has_gone_back: Bool = false,
}

pub fn Trials.new(problem: Problem) -> Trials {
  contested = Set.of(problem.unequals.flat_map(unequal => [unequal.left, unequal.right]))
  Trials {
    problem,
    crowds: Crowds.new(problem),
    contested: contested.into_list(),
    ranges: problem.ranges,
  }
}

// Returns a rough count, for the race.
pub fn Trials.rules_read(self) -> Int { @crowds.rules_read + @rounds * @problem.size() }

// Returns whether it has begun to try values, and has had to take none back.
pub fn Trials.is_advancing(self) -> Bool { @rounds > 0 and not @has_gone_back }

// A step is kept short, so that the other search gets its turn.
pub fn Trials.step(edit self, edit budget: Budget) -> Progress {
  if @crowds.grow(edit budget) { return :running }

  @rounds += 1
  ranges = bounds.narrow(@ranges, @problem.gaps, edit budget) else return @go_back()
  domains = domains_in(ranges, @problem.unequals)
  budget.spend(:trim_domain, @problem.unequals.size)
  if domains.any(domain => domain.count() == 0) { return @go_back() }

  // What one round rules out may rule out more.
  trail_size = @trail.size
  for variable, domain in domains { @change(variable, trimmed(domain)) }
  if @trail.size > trail_size { return :running }
  if not @crowds.have_room(domains, edit budget) { return @go_back() }

  open = @contested.filter(variable => not @ranges[variable].is_single())
  variable = open.min_by(it => domains[it].count())
    else return :solved(problem.starting_values(@ranges, @problem.gaps, edit budget))
  @split(variable)
  @try_next()
}

fn Trials.go_back(edit self) -> Progress {
  @has_gone_back = true
  @try_next()
}

fn Trials.try_next(edit self) -> Progress {
  trial = @untried.pop() else return :impossible
  for (variable, range) in reverse @trail[trial.trail_size..] { @ranges[variable] = range }
  @trail.truncate(trial.trail_size)
  @change(trial.variable, trial.range)
  :running
}

// Plans to try the value that's nearest to zero, then those above it, and then those below.
fn Trials.split(edit self, variable: Size) {
  whole = @ranges[variable]
  value = whole.nearest_zero()
  parts = [
    Range { ..whole, high: value - 1 },
    Range { ..whole, low: value + 1 },
    Range { low: value, high: value },
  ]

  for range in parts {
    if range.low <= range.high {
      @untried.push(Trial { variable, range, trail_size: @trail.size })
    }
  }
}

fn Trials.change(edit self, variable: Size, range: Range) {
  if range != @ranges[variable] {
    @trail.push((variable, replace(edit @ranges[variable], range)))
  }
}

// Excludes each value that's ruled out by a variable with only one.
fn domains_in(ranges: [Range], unequals: [Unequal]) -> List<Domain> {
  var domains = ranges.map(range => Domain { range })
  for Unequal { left, right, offset } in unequals {
    if ranges[right].is_single() { exclude(edit domains[left], ranges[right].low + offset) }
    if ranges[left].is_single() { exclude(edit domains[right], ranges[left].low - offset) }
  }

  domains
}

fn exclude(edit domain: Domain, value: i128) {
  if domain.range.low <= value <= domain.range.high { domain.excluded.add(value) }
}

fn trimmed(domain: Domain) -> Range {
  var range = domain.range
  while domain.excluded.has(range.low) { range.low += 1 }
  while domain.excluded.has(range.high) { range.high -= 1 }
  range
}
