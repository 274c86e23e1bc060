// A model for tests. It makes up a memory first, and then states facts that are true of it. It
// calls none of the program's code.
import random { Rng }
import ./plans { Kind, Plan }

// `value` is a number, or the index of the cell that a pointer leads to, or -1 for null.
type Cell { type_name: Text, address: Int, parts: List<(Text, Size)> = [], value: i128 = 0 }

pub type Move = load_pointer | enter(step: Text, distance: Int)

// A path, how to follow it through an image, and where it ends in the made-up memory.
pub data Route {
  text: Text,
  object: Size,
  moves: List<Move>,
  type_name: Text,
  address: Int,
  value: i128,  // its cell's
  cell: Size,
}

// One side of a comparison. `routes` has its path and each of that's prefixes, shortest first.
pub data Side { role: Role, routes: List<Route> = [], extra: i128 = 0 }
pub type Role = number | null | pointer | address

pub data Statement { left: Side, symbol: Text, right: Side }

pub fn Side.written(self) -> Text {
  last = @routes.last() else return if @role is :null { "null" } else { "{@extra}" }
  match @role {
    :number => if @extra < 0 { "{last.text} - {-@extra}" } else { "{last.text} + {@extra}" }
    :address => "&{last.text}"
    :pointer | :null => last.text
  }
}

pub fn texts(facts: [Statement]) -> List<Text> {
  facts.map(fact => "{fact.left.written()} {fact.symbol} {fact.right.written()}")
}

// Returns every path that the facts use, with its prefixes.
pub fn routes_in(facts: [Statement]) -> List<Route> {
  facts.flat_map(fact => fact.left.routes + fact.right.routes)
}

pub fn compare(left: i128, symbol: Str, right: i128) -> Bool {
  symbols_for(left, right).has(symbol)
}

fn symbols_for(left: i128, right: i128) -> List<Text> {
  if left == right { return ["==", "<=", ">="] }
  if left < right { ["!=", "<", "<="] } else { ["!=", ">", ">="] }
}

pub type World { plan: Plan, rng: Rng, cells: List<Cell> = [], named: List<Size> = [] }

pub fn World.new(plan: Plan, seed: Int) -> World {
  var world = World { plan, rng: random.new(seed) }
  for i, type_name in plan.stock { _ = world.add_cell(type_name, 1000 * i) }
  for (_, type_name) in plan.names { world.named.push(world.any_cell(type_name)) }
  for i in 0..world.cells.size {
    value: i128 = match plan.kinds[world.cells[i].type_name].form {
      :pointer(target) => if world.rng.below(6) == 0 { -1 } else { world.any_cell(target) }
      :number(low, high) => [low, max(low, -2), high - 3][world.rng.below(3)] + world.rng.below(4)
      :whole(_) | :union(_) => 0
    }

    world.cells[i].value = value
  }

  world
}

fn World.add_cell(edit self, type_name: Text, address: Int) -> Size {
  var members = @plan.kinds[type_name].parts(), parts = List<(Text, Size)>()
  if @plan.kinds[type_name].form is :union(_) { members = [members[@rng.below(members.size)]] }
  for member in members {
    parts.push((member.step, @add_cell(member.type_name, address + member.offset)))
  }

  @cells.push(Cell { type_name, address, parts })
  @cells.size - 1
}

fn World.any_cell(edit self, type_name: Str) -> Size {
  loop {
    index = @rng.below(@cells.size)
    if @cells[index].type_name == type_name { return index }
  }
}

// Returns a path and each of its prefixes, shortest first.
fn World.wander(edit self) -> List<Route> {
  object = @rng.below(@named.size)
  var text = copy @plan.names[object].0, stars = "", index = @named[object]
  var moves = List<Move>(), routes = List<Route>()
  for _ in 0..1 + @rng.below(8) {
    Cell { type_name, address, parts, value } = @cells[index]
    routes.push(Route { text: stars + text, object, moves, type_name, address, value, cell: index })
    if @plan.kinds[type_name].form is :pointer(_) and value >= 0 {
      stars.add("*")
      moves.push(:load_pointer)
      index = Size(value)
    } else {
      (step, part) = @rng.choice(parts) else break
      stars = ""
      text.add(step)
      moves.push(:enter(step, @cells[part].address - address))
      index = part
    }
  }

  routes
}

// A side, and its value here. `target` is the type that it points to, unless it's a number or null.
type Known { side: Side, target: Text?, value: i128 }

fn World.any_side(edit self) -> Known {
  routes = @wander()
  Route { type_name, value, cell, .. } = routes[routes.size - 1]
  form = @plan.kinds[type_name].form
  if @rng.below(3) > 0 {
    if form is :pointer(target) {
      return Known { side: Side { role: :pointer, routes }, target, value }
    }

    if form is :number(_, _) {
      extra = @rng.below(3) - 1
      side = Side { role: :number, routes, extra }
      return Known { side, target: none, value: value + extra }
    }
  }

  Known { side: Side { role: :address, routes }, target: type_name, value: cell }
}

const max_constant: i128 = 0xffff_ffff_ffff_ffff

// Returns a side that `left` can be compared with. It leans to equal ones, which cause merges.
fn World.partner(edit self, left: Known) -> Known {
  if @rng.below(5) > 0 {
    for tries in 0..100 {
      right = @any_side()
      if right.target == left.target and (right.value == left.value or tries >= 40) { return right }
    }
  }

  if left.target is not none {
    return Known { side: Side { role: :null }, target: none, value: -1 }
  }

  value = min(left.value + @rng.below(3) - 1, max_constant)
  Known { side: Side { role: :number, extra: value }, target: none, value }
}

pub fn World.true_fact(edit self) -> Statement {
  left = @any_side()
  right = @partner(left)
  symbols = symbols_for(left.value, right.value)
  symbol = symbols[if left.target is none { @rng.below(symbols.size) } else { 0 }]
  Statement { left: left.side, symbol, right: right.side }
}
