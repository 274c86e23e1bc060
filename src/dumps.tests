// Reads an image as a tester's code would, by a plan's layouts. It calls none of the program's
// code.
import ./plans { Plan }
import ./worlds { Move, Route, Side, Statement }

pub data Dump {
  plan: Plan,
  base: i128,
  is_big_endian: Bool,
  bytes: List<u8>,
  named_offsets: List<Int>,
}

fn Dump.unsigned_at(self, offset: Int, size: Int) -> i128 {
  bytes = @bytes[offset..offset + size]
  var value: i128 = 0
  for byte in if @is_big_endian { copy bytes } else { bytes.reversed() } {
    value = value * 256 + byte
  }

  value
}

// Reads a number or a pointer.
pub fn Dump.value_at(self, offset: Int, type_name: Str) -> i128 {
  kind = @plan.kinds[type_name]
  value = @unsigned_at(offset, kind.size)
  if kind.form is :number(low, high) and value > high { value - (high - low + 1) } else { value }
}

pub fn Dump.offset_of(self, route: Route) -> Int {
  var offset = @named_offsets[route.object]
  for move in route.moves {
    offset = match move {
      :load_pointer => Int(@unsigned_at(offset, @plan.pointer_size) - @base)
      :enter(_, distance) => offset + distance
    }
  }

  offset
}

fn Dump.value_of(self, side: Side) -> i128 {
  route = side.routes.last() else return side.extra
  offset = @offset_of(route)
  if side.role is :address {
    @base + offset
  } else {
    @value_at(offset, route.type_name) + side.extra
  }
}

pub fn Dump.meets(self, fact: Statement) -> Bool {
  worlds.compare(@value_of(fact.left), fact.symbol, @value_of(fact.right))
}

// Returns the offset of each byte that has to be read to tell whether the facts hold. Those are in
// the pointers that a path follows, and in what it ends at, unless only its address is taken.
pub fn Dump.bytes_read_by(self, facts: [Statement]) -> Set<Int> {
  var offsets = Set<Int>()
  for side in facts.flat_map(fact => [fact.left, fact.right]) {
    for i, route in side.routes {
      kind = @plan.kinds[route.type_name]
      is_read = if i == side.routes.size - 1 {
        side.role is not :address
      } else {
        kind.form is :pointer(_)
      }

      if not is_read { continue }

      start = @offset_of(route)
      for at in start..start + kind.size { offsets.add(at) }
    }
  }

  offsets
}
