// Decides whether facts can all hold, slowly, by the rules in SPEC.md and NOTES.md. It calls none
// of the program's code, and never sees the facts' text.
import ./plans { Plan }
import ./worlds { Move, Side, Statement }

pub type Verdict = possible | no_such_objects | no_such_numbers

pub fn verdict(plan: Plan, facts: [Statement]) -> Verdict {
  var spots = Spots.new(plan)
  ends = facts.map(fact => (spots.end_of(fact.left), spots.end_of(fact.right)))
  for i, fact in facts {
    if fact.left.role is not :number and fact.symbol == "==" { spots.join(ends[i].0, ends[i].1) }
  }

  while spots.first_consequence() is some((one, other)) { spots.join(one, other) }
  if spots.is_impossible() { return :no_such_objects }

  var rules = List<Rule>()
  for i, fact in facts {
    (left, right) = (spots.first_like(ends[i].0), spots.first_like(ends[i].1))
    if fact.left.role is :number {
      offset = fact.right.extra - fact.left.extra
      rules.push(Rule { left, symbol: fact.symbol, right, offset })
    } else if fact.symbol == "!=" and left == right {
      return :no_such_objects
    }
  }

  ranges = spots.all.map(spot => match plan.kinds.get(spot.type_name)?.form {
    some(:number(low, high)) => (low, high)
    else => (i128(0), i128(0))
  })

  if has_numbers(ranges, rules) { :possible } else { :no_such_numbers }
}

// The end of a path. Those that have to be the same thing are in one group.
type Spot { type_name: Text, from: (Size, Move)?, must_exist: Bool, group: Size }

// It stands for null, and for the 0 that a constant is added to.
const nothing = 0

type Spots { plan: Plan, all: List<Spot> = [] }

fn Spots.new(plan: Plan) -> Spots {
  var spots = Spots { plan }
  _ = spots.add("", none, must_exist: false)
  for (_, type_name) in plan.names { _ = spots.add(type_name, none, must_exist: true) }
  spots
}

fn Spots.add(edit self, type_name: Str, from: (Size, Move)?, must_exist: Bool) -> Size {
  if from is not none and @all.find_where(spot => spot.from == from) is some(known) {
    if must_exist { @all[known].must_exist = true }
    return known
  }

  @all.push(Spot { type_name, from, must_exist, group: @all.size })
  @all.size - 1
}

// Returns a number's own spot, or what a pointer or an address leads to.
fn Spots.end_of(edit self, side: Side) -> Size {
  first = side.routes.first() else return nothing
  var at: Size = 1 + first.object
  for i, route in side.routes[1..] {
    at = @add(route.type_name, (at, route.moves[i]), must_exist: true)
  }

  if side.role is :pointer and @plan.kinds[@all[at].type_name].form is :pointer(target) {
    at = @add(target, (at, :load_pointer), must_exist: false)
  }

  at
}

fn Spots.join(edit self, one: Size, other: Size) {
  (kept, lost) = (@all[one].group, @all[other].group)
  for edit spot in @all {
    if spot.group == lost { spot.group = kept }
  }
}

fn Spots.first_like(self, at: Size) -> Size {
  @all.find_where(spot => spot.group == @all[at].group) else panic("it's in its own group")
}

// Returns two spots that have to be the same, and aren't in one group yet.
fn Spots.first_consequence(self) -> (Size, Size)? {
  for i, one in @all {
    (first, move) = one.from else continue
    for j, other in @all[..i] {
      (second, other_move) = other.from else continue
      if @all[first].type_name != @all[second].type_name or move != other_move { continue }

      // One step from one thing leads to one thing, and a part gives away where its whole is.
      same_start = @all[first].group == @all[second].group
      same_end = one.group == other.group
      if same_start and not same_end { return (i, j) }
      if same_end and not same_start and move is :enter(_, _) { return (first, second) }
    }
  }

  none
}

fn Spots.is_impossible(self) -> Bool {
  for one in @all {
    if one.must_exist and one.group == @all[nothing].group { return true }
    some((first, :enter(step, _))) = one.from else continue
    is_member = @plan.kinds[@all[first].type_name].form is :union(_)
    for other in @all {
      some((second, :enter(other_step, _))) = other.from else continue
      same_whole = @all[first].group == @all[second].group

      // A union has one member, and nothing is two different parts.
      if is_member and same_whole and step != other_step { return true }
      if one.group == other.group and not (same_whole and step == other_step) { return true }
    }
  }

  false
}

// Compares one group's number with another's plus `offset`.
type Rule { left: Size, symbol: Text, right: Size, offset: i128 }

// Tries each `!=` that the lowest numbers break as `<`, and then as `>`.
fn has_numbers(ranges: [(i128, i128)], rules: [Rule]) -> Bool {
  values = lowest_numbers(ranges, rules) else return false
  broken = rules.first_where(rule => {
    not worlds.compare(values[rule.left], rule.symbol, values[rule.right] + rule.offset)
  }) else return true

  ["<", ">"].any(symbol => has_numbers(ranges, rules + [Rule { ..broken, symbol }]))
}

// Ignores `!=`. If numbers still rise after a round for each of them, they would for ever.
fn lowest_numbers(ranges: [(i128, i128)], rules: [Rule]) -> List<i128>? {
  var values = ranges.map(range => range.0)
  for _ in 0..=values.size {
    before = copy values
    for Rule { left, symbol, right, offset } in rules {
      step = if symbol is "<" | ">" { 1 } else { 0 }
      if symbol is "==" | ">=" | ">" {
        values[left] = max(values[left], values[right] + offset + step)
      }

      if symbol is "==" | "<=" | "<" {
        values[right] = max(values[right], values[left] - offset + step)
      }
    }

    for i, (_, high) in ranges {
      if values[i] > high { return none }
    }

    if values == before { return values }
  }

  none
}
