// Declarations for tests, with the layouts that they should have. This calls none of the program's
// code. A type is known by its name, as it's written.
import random { Rng }

pub data Part { step: Text, type_name: Text, offset: Int }

pub type Form =
  | number(low: i128, high: i128)
  | pointer(target: Text)
  | whole(List<Part>)
  | union(List<Part>)

pub data Kind { size: Int, alignment: Int, form: Form }

pub fn Kind.parts(self) -> List<Part> {
  if @form is :whole(parts) | :union(parts) { parts } else { [] }
}

pub data Plan {
  pointer_size: Int,
  declarations: Text = "",
  kinds: Map<Text, Kind> = Map(),
  names: List<(Text, Text)> = [],  // each named object, and its type
  stock: List<Text> = [],          // the types of the objects that a made-up memory has
}

const integers: List<(Text, Int, i128, i128)> = [
  ("u8", 1, 0, 255),
  ("i8", 1, -128, 127),
  ("u16", 2, 0, 65_535),
  ("i16", 2, -32_768, 32_767),
  ("u32", 4, 0, 4_294_967_295),
  ("i32", 4, -2_147_483_648, 2_147_483_647),
  ("u64", 8, 0, 18_446_744_073_709_551_615),
  ("i64", 8, -9_223_372_036_854_775_808, 9_223_372_036_854_775_807),
]

const max_size = 120  // This keeps a made-up memory small enough for paths to meet in it.

// Draws up to four records, and some named objects.
pub fn drawn(seed: Int) -> Plan {
  var rng = random.new(seed)
  var plan = Plan { pointer_size: [2, 4, 8][seed % 3] }
  for _ in 0..2 + rng.below(2) {
    (name, size, low, high) = integers[rng.below(integers.size)]
    plan.kinds[name] = Kind { size, alignment: size, form: :number(low, high) }
  }

  records = List.filled_by(1 + rng.below(4), i => "R{i}")
  for record in records {
    fields = List.filled_by(1 + rng.below(4), _ => plan.any_type(edit rng, records))
    plan.add_record(record, fields, is_union: rng.below(3) == 0)
  }

  for i in 0..2 + rng.below(3) {
    type_name = if i < 2 { records[records.size - 1] } else { plan.any_type(edit rng, records) }
    plan.declarations.add("let n{i}: {type_name}\n")
    plan.names.push(("n{i}", type_name))
    plan.stock.push(type_name)
  }

  for _, kind in plan.kinds {
    if kind.form is :pointer(target) { plan.stock.push(target) }
  }

  plan
}

// Returns a type that the plan has, or an array of one, or a pointer to one or to any record.
fn Plan.any_type(edit self, edit rng: Rng, records: [Text]) -> Text {
  small = @kinds.keys().filter(name => @kinds[name].size <= max_size / 4)
  known = small[rng.below(small.size)]
  match rng.below(6) {
    0 => @add_pointer(records[rng.below(records.size)])
    1 => @add_pointer(known)
    2 => @add_array(known, 1 + rng.below(3))
    else => known
  }
}

fn Plan.add_pointer(edit self, target: Str) -> Text {
  name = "*{target}"
  @kinds[name] = Kind { size: @pointer_size, alignment: @pointer_size, form: :pointer(target) }
  name
}

fn Plan.add_array(edit self, element: Str, count: Int) -> Text {
  name = "[{count}]{element}"
  Kind { size, alignment, .. } = @kinds[element]
  parts = List.filled_by(count, i => Part { step: "[{i}]", type_name: element, offset: i * size })
  @kinds[name] = Kind { size: count * size, alignment, form: :whole(parts) }
  name
}

// Pads a byte at a time.
fn Plan.add_record(edit self, name: Str, fields: [Text], is_union: Bool) {
  var parts = List<Part>(), size = 0, alignment = 1
  @declarations.add(if is_union { "union {name} \{" } else { "struct {name} \{" })
  for i, type_name in fields {
    field = @kinds[type_name]
    var offset = if is_union { 0 } else { size }
    while offset % field.alignment != 0 { offset += 1 }
    parts.push(Part { step: ".f{i}", type_name, offset })
    size = max(size, offset + field.size)
    alignment = max(alignment, field.alignment)
    @declarations.add(" f{i}: {type_name},")
  }

  while size % alignment != 0 { size += 1 }
  @declarations.add(" }\n")
  @kinds[name] = Kind {
    size,
    alignment,
    form: if is_union { :union(parts) } else { :whole(parts) },
  }
}
