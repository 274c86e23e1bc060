// A model for tests. It makes up a memory first, and then states facts that are true of it. Its
// sizes and offsets were worked out by hand, and it calls none of the program's code.
import random { Rng }

pub const declarations = """
  struct Link \{ next: *Link, back: **Link }
  union Slot \{ level: i16, link: Link, spare: Link }
  struct Task \{ id: u8, links: [2]Link, slot: Slot, parent: *Task, counter: *u8 }
  let a: Task
  let b: Task
  let link: Link
  let count: u8

  """

pub table Kind    | size: Int | alignment: Int | target: Kind? {
  byte            | 1         | 1              | none
  level           | 2         | 2              | none
  link            | 8         | 4              | none
  links           | 16        | 4              | none
  slot            | 8         | 4              | none
  task            | 36        | 4              | none
  to_byte         | 4         | 4              | :byte
  to_link         | 4         | 4              | :link
  to_link_pointer | 4         | 4              | :to_link
  to_task         | 4         | 4              | :task
}

table parts_of(kind: Kind) -> List<(Text, Kind, Int)> {
  :link  => [(".next", :to_link, 0), (".back", :to_link_pointer, 4)]
  :links => [("[0]", :link, 0), ("[1]", :link, 8)]
  :slot  => [(".level", :level, 0), (".link", :link, 0), (".spare", :link, 0)]
  :task  => [
    (".id", :byte, 0),
    (".links", :links, 4),
    (".slot", :slot, 20),
    (".parent", :to_task, 28),
    (".counter", :to_byte, 32),
  ]
  else   => []
}

const names: List<(Text, Kind)> = [("a", :task), ("b", :task), ("link", :link), ("count", :byte)]

// `value` is a number, or the index of the cell that a pointer leads to, or -1 for null.
type Cell { kind: Kind, address: Int, parts: List<(Text, Size)> = [], value: Int = 0 }

pub type Move = load_pointer | advance(Int)

// A path, how to follow it through an image, and where it ends in the made-up memory.
pub data Route { text: Text, object: Size, moves: List<Move>, kind: Kind, address: Int, cell: Size }

pub type World {
  rng: Rng,
  cells: List<Cell> = [],
  named: List<Size> = [],
  pub readonly routes: List<Route> = [],  // every path that a fact has used, with its prefixes
}

pub fn World.new(seed: Int) -> World {
  var world = World { rng: random.new(seed) }
  for i, kind in [Kind.task, :task, :task, :link, :link, :byte] {
    _ = world.add_cell(kind, 100 * i)
  }

  for (_, kind) in names { world.named.push(world.any_cell(kind)) }
  for i in 0..world.cells.size {
    kind = world.cells[i].kind
    value = if kind.target is some(target) {
      if world.rng.below(6) == 0 { -1 } else { world.any_cell(target) }
    } else {
      world.rng.below(4)
        + if world.rng.below(2) == 0 { 252 } else if kind is :level { -2 } else { 0 }
    }

    world.cells[i].value = value
  }

  world
}

fn World.add_cell(edit self, kind: Kind, address: Int) -> Size {
  var members = parts_of(kind), parts = List<(Text, Size)>()
  if kind is :slot { members = [members[@rng.below(members.size)]] }
  for (step, part, offset) in members { parts.push((step, @add_cell(part, address + offset))) }
  @cells.push(Cell { kind, address, parts })
  @cells.size - 1
}

fn World.any_cell(edit self, kind: Kind) -> Size {
  loop {
    index = @rng.below(@cells.size)
    if @cells[index].kind == kind { return index }
  }
}

// Returns a path and each of its prefixes, shortest first.
fn World.wander(edit self) -> List<Route> {
  object = @rng.below(names.size)
  var text = names[object].0, moves = List<Move>(), index = @named[object], routes = List<Route>()
  for _ in 0..1 + @rng.below(8) {
    cell = @cells[index]
    is_after_pointer = moves.last() is some(:load_pointer)
    written = if is_after_pointer { "*{text}" } else { text }
    routes.push(Route {
      text: written,
      object,
      moves,
      kind: cell.kind,
      address: cell.address,
      cell: index,
    })

    if cell.kind.target is not none and cell.value >= 0 and not is_after_pointer {
      moves.push(:load_pointer)
      index = cell.value
    } else {
      (step, part) = @rng.choice(cell.parts) else break
      text.add(step)
      moves.push(:advance(@cells[part].address - cell.address))
      index = part
    }
  }

  routes
}

// One side of a comparison. `target` is none for a number.
type Side { text: Text, target: Kind?, value: Int, routes: List<Route> }

fn World.any_side(edit self) -> Side {
  routes = @wander()
  last = routes[routes.size - 1]
  value = @cells[last.cell].value
  if @rng.below(3) > 0 {
    if last.kind.target is some(target) { return Side { text: last.text, target, value, routes } }
    if last.kind is :byte | :level {
      extra = @rng.below(2)
      return Side { text: "{last.text} + {extra}", target: none, value: value + extra, routes }
    }
  }

  Side { text: "&{last.text}", target: last.kind, value: last.cell, routes }
}

// Returns a side that `left` can be compared with. It leans to equal ones, which cause merges.
fn World.partner(edit self, left: Side) -> Side {
  if @rng.below(5) == 0 {
    if left.target is not none {
      return Side { text: "null", target: none, value: -1, routes: [] }
    }

    value = left.value + @rng.below(3) - 1
    return Side { text: "{value}", target: none, value, routes: [] }
  }

  var tries = 0
  loop {
    right = @any_side()
    tries += 1
    if right.target == left.target and (right.value == left.value or tries > 40) { return right }
  }
}

pub fn World.true_fact(edit self) -> Text {
  left = @any_side()
  right = @partner(left)
  symbols: List<Text> = if left.target is not none {
    [if left.value == right.value { "==" } else { "!=" }]
  } else if left.value == right.value {
    ["==", "<=", ">="]
  } else if left.value < right.value {
    ["!=", "<", "<="]
  } else {
    ["!=", ">", ">="]
  }

  @routes.extend(left.routes + right.routes)
  "{left.text} {symbols[@rng.below(symbols.size)]} {right.text}"
}
