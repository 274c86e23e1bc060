// A crowd is some variables that all have to differ from each other. A search would only find that
// one is short of values by trying them in every order, but a matching shows it at once.
import graph { Network }
import ./bounds { Range }
import ./budget { Budget }
import ./problem { Problem, Unequal }

// The values that a variable has left: its range, without some that are in it.
pub data Domain { range: Range, excluded: Set<i128> = Set() }

pub fn Domain.count(self) -> i128 { @range.high - @range.low + 1 - @excluded.size }

// Grows one crowd after another, until each two rivals are in one. It takes in every variable that
// fits, so it may miss the largest.
pub type Crowds {
  ranges: [Range],
  rivals: List<Set<Size>>,             // for each variable, those that it's said to differ from
  seeds: List<(Size, Size)>,           // pairs of rivals that a crowd may have to be grown from
  covered: Set<(Size, Size)> = Set(),  // pairs of rivals that are in a crowd together
  growing: Set<Size> = Set(),
  candidates: Deque<Size> = Deque(),  // rivals of its members, which may yet join it
  found: List<List<Size>> = [],
  pub readonly rules_read: Int = 0,  // a rough count for the race, in which each pair is a rule
}

// Constants are left out, since their values are already excluded from their rivals' domains.
pub fn Crowds.new(problem: Problem) -> Crowds {
  var rivals = List.filled(problem.ranges.size, Set<Size>()), seeds = List<(Size, Size)>()
  for Unequal { left, right, offset } in problem.unequals {
    if offset != 0 or left == right or not problem.can_both_vary(left, right) { continue }
    rivals[left].add(right)
    rivals[right].add(left)
    seeds.push((left, right))
  }

  Crowds { ranges: problem.ranges, rivals, seeds }
}

// Does a little of the work. Returns false if none was left.
pub fn Crowds.grow(edit self, edit budget: Budget) -> Bool {
  if @candidates.pop_front() is some(candidate) {
    if @growing.has(candidate) { return true }
    @rules_read += @growing.size
    budget.spend(:compare_rival, @growing.size)
    if @growing.all(member => @must_differ(member, candidate)) { @admit(candidate, edit budget) }
  } else if not @growing.is_empty() {
    crowd = replace(edit @growing, Set())
    if crowd.size > 2 { @found.push(crowd.into_list()) }
  } else {
    seed = @seeds.pop() else return false
    if @covered.has(seed) { return true }
    @admit(seed.0, edit budget)
    @admit(seed.1, edit budget)
  }

  true
}

fn Crowds.admit(edit self, member: Size, edit budget: Budget) {
  @growing.add(member)
  @rules_read += @rivals[member].size
  budget.spend(:queue_rival, @rivals[member].size)

  // Those with the fewest values are the likeliest to run short, so they're asked first.
  for rival in @rivals[member].keys().sorted_by(it => @ranges[it].high - @ranges[it].low) {
    if @growing.has(rival) {
      @covered.extend([(member, rival), (rival, member)])
    } else {
      @candidates.push_back(rival)
    }
  }
}

// Variables whose ranges don't meet have to differ too. Isolating a conflict drops the `!=` between
// those, and their crowd has to be found without it.
fn Crowds.must_differ(self, one: Size, other: Size) -> Bool {
  @rivals[one].has(other)
    or @ranges[one].high < @ranges[other].low
    or @ranges[other].high < @ranges[one].low
}

pub fn Crowds.have_room(edit self, domains: [Domain], edit budget: Budget) -> Bool {
  @rules_read += @found.sum(crowd => crowd.size * crowd.size)
  @found.all(crowd => has_room(crowd, domains, edit budget))
}

// Returns whether each member can have a value of its own.
fn has_room(crowd: [Size], domains: [Domain], edit budget: Budget) -> Bool {
  // A member with a value for everyone can choose last.
  cramped = crowd.filter(member => domains[member].count() < crowd.size)

  // The graph has a node for each of those, and then one for each of their values.
  var value_nodes = Map<i128, Int>(), edges = List<(Int, Int)>()
  for node, member in cramped {
    Domain { range, excluded } = domains[member]
    for step in 0..=Int(range.high - range.low) {
      value = range.low + step
      if excluded.has(value) { continue }
      edges.push((node, value_nodes.get_or_insert(value, cramped.size + value_nodes.size)))
    }
  }

  budget.spend(:match_value, crowd.size + edges.size)
  budget.spend(:match_crowd, 1)
  network = Network.undirected(cramped.size + value_nodes.size, edges)
    else panic("each edge is between two of the nodes")
  network.maximum_matching()[..cramped.size].all(partner => partner is not none)
}
