import ./helpers { describe_plan }
import ./plans

// Defines a record whose fields are named by their positions.
fn Layouts.add_record(edit self, name: Str, kind: RecordKind, members: [TypeId]) -> TypeId {
  var named = Map<Text, TypeId>()
  for position, member in members { named["f{position}"] = member }
  id = @named(name)
  @define(id, kind, named)
  id
}

test "a struct is padded between its fields and at its end" {
  var layouts = Layouts.new(:u32)
  byte = layouts.named("u8")
  link = layouts.pointer_to(layouts.named("Node"))
  node = layouts.add_record("Node", :struct, [byte, link, byte])
  expect [0, 1, 2].map(position => Int(layouts.part(node, position).offset)) == [0, 4, 8]
  expect layouts.extent(node) == Extent { size: 12, alignment: 4 }
  expect layouts.part_name(node, 1) == ".f1"
}

test "a union is as large as its largest member, rounded up to its strictest" {
  var layouts = Layouts.new(:u64)
  members = [layouts.array_of(layouts.named("u8"), 5), layouts.named("i32")]
  either = layouts.add_record("Either", :union, members)
  expect layouts.extent(either) == Extent { size: 8, alignment: 4 }
  expect layouts.part(either, 1).offset == 0
}

test "a type has one id, and is named as it's written" {
  var layouts = Layouts.new(:u64)
  row = layouts.array_of(layouts.pointer_to(layouts.named("u16")), 3)
  expect layouts.array_of(layouts.pointer_to(layouts.named("u16")), 3) == row
  expect layouts.name(row) == "[3]*u16"
  expect layouts.part(row, 2).offset == 16 and layouts.part_name(row, 2) == "[2]"
}

test "an array that can't fit in memory is refused" {
  var layouts = Layouts.new(:u64)
  word = layouts.named("u64")
  expect layouts.extent(layouts.array_of(word, 1 << 45)).size == packing.max_bytes
  expect layouts.array_of(word, (1 << 45) + 1) fails TooLarge {}
}

test "each field is aligned and inside its record" (kind: RecordKind, fields: [(Integer, u8)]) {
  if fields.is_empty() { return }
  var layouts = Layouts.new(:u64)
  members = fields.map(((integer, extra)) => {
    layouts.array_of(layouts.named(integer.name), Int(extra) + 1)
  })

  record = layouts.add_record("Record", kind, members)
  whole = layouts.extent(record)
  expect whole.size % whole.alignment == 0
  for position, (integer, extra) in fields {
    offset = layouts.part(record, position).offset
    expect offset % integer.size == 0 and whole.alignment % integer.size == 0
    expect offset + integer.size * (Int(extra) + 1) <= whole.size
  }
}

test "drawn types are laid out as a plain version lays them out" {
  for seed in 0..400 {
    plan = plans.drawn(seed)
    layouts = describe_plan(plan).layouts
    expect layouts.shapes.size >= plan.kinds.size - 3  // Its three integers may go unused.
    for id: TypeId, _ in layouts.shapes {
      kind = plan.kinds[layouts.name(id)]
      expect layouts.extent(id) == Extent { size: kind.size, alignment: kind.alignment }
      expect layouts.is_union(id) == (kind.form is :union(_))
      for position, expected in kind.parts() {
        Part { type_id, offset } = layouts.part(id, position)
        step = layouts.part_name(id, position)
        expect plans.Part { step, type_name: layouts.name(type_id), offset } == expected
      }
    }
  }
}
