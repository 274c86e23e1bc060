// Declarations for tests, with the layouts that they should have. This calls none of the program's
// code. A type is known by its name, as it's written.
import random { Rng }

pub data Part { step: Text, type_name: Text, offset: Int }

pub type Form =
  | number(low: i128, high: i128)
  | pointer(target: Text)
  | whole(List<Part>)
  | union(List<Part>)

pub data Kind { size: Int, alignment: Int, form: Form }

pub fn Kind.parts(self) -> List<Part> {
  if @form is :whole(parts) | :union(parts) { parts } else { [] }
}

pub data Plan {
  pointer_size: Int,
  declarations: Text = "",
  kinds: Map<Text, Kind> = Map(),
  names: List<(Text, Text)> = [],  // each named object, and its type
  stock: List<Text> = [],          // the types of the objects that a made-up memory has
}

const integers: List<(Text, Int, i128, i128)> = [
  ("u8", 1, 0, 255),
  ("i8", 1, -128, 127),
  ("u16", 2, 0, 65_535),
  ("i16", 2, -32_768, 32_767),
  ("u32", 4, 0, 4_294_967_295),
  ("i32", 4, -2_147_483_648, 2_147_483_647),
  ("u64", 8, 0, 18_446_744_073_709_551_615),
  ("i64", 8, -9_223_372_036_854_775_808, 9_223_372_036_854_775_807),
]

// These sizes and offsets were worked out by hand.
pub fn by_hand() -> Plan {
  var plan = Plan {
    pointer_size: 4,
    declarations: """
      struct Link \{ next: *Link, back: **Link }
      union Slot \{ level: i16, link: Link, spare: Link }
      struct Task \{ id: u8, links: [2]Link, slot: Slot, parent: *Task, counter: *u8 }
      let a: Task
      let b: Task
      let link: Link
      let count: u8

      """,
    names: [("a", "Task"), ("b", "Task"), ("link", "Link"), ("count", "u8")],
    stock: ["Task", "Task", "Task", "Link", "Link", "u8"],
  }

  link = parts_of([(".next", "*Link", 0), (".back", "**Link", 4)])
  links = parts_of([("[0]", "Link", 0), ("[1]", "Link", 8)])
  slot = parts_of([(".level", "i16", 0), (".link", "Link", 0), (".spare", "Link", 0)])
  task = parts_of([
    (".id", "u8", 0),
    (".links", "[2]Link", 4),
    (".slot", "Slot", 20),
    (".parent", "*Task", 28),
    (".counter", "*u8", 32),
  ])

  plan.kinds["u8"] = Kind { size: 1, alignment: 1, form: :number(0, 255) }
  plan.kinds["i16"] = Kind { size: 2, alignment: 2, form: :number(-32_768, 32_767) }
  plan.kinds["Link"] = Kind { size: 8, alignment: 4, form: :whole(link) }
  plan.kinds["[2]Link"] = Kind { size: 16, alignment: 4, form: :whole(links) }
  plan.kinds["Slot"] = Kind { size: 8, alignment: 4, form: :union(slot) }
  plan.kinds["Task"] = Kind { size: 36, alignment: 4, form: :whole(task) }
  for target in ["u8", "Link", "*Link", "Task"] { _ = plan.add_pointer(target) }
  plan
}

fn parts_of(rows: [(Str, Str, Int)]) -> List<Part> {
  rows.map(((step, type_name, offset)) => Part { step, type_name, offset })
}

// Returns the plan that was made by hand for the first 400 seeds, and a drawn one for any other.
pub fn for_seed(seed: Int) -> Plan {
  if seed < 400 { by_hand() } else { drawn(seed) }
}

const max_size = 120  // This keeps a made-up memory small enough for paths to meet in it.

// Draws up to four records, and some named objects.
pub fn drawn(seed: Int) -> Plan {
  var rng = random.new(seed)
  var plan = Plan { pointer_size: [2, 4, 8][seed % 3] }
  for _ in 0..2 + rng.below(2) {
    (name, size, low, high) = integers[rng.below(integers.size)]
    plan.kinds[name] = Kind { size, alignment: size, form: :number(low, high) }
  }

  records = List.filled_by(1 + rng.below(4), i => "R{i}")
  for record in records {
    fields = List.filled_by(1 + rng.below(4), _ => plan.any_type(edit rng, records))
    plan.add_record(record, fields, is_union: rng.below(3) == 0)
  }

  for i in 0..2 + rng.below(3) {
    type_name = if i < 2 { records[records.size - 1] } else { plan.any_type(edit rng, records) }
    plan.declarations.add("let n{i}: {type_name}\n")
    plan.names.push(("n{i}", type_name))
    plan.stock.push(type_name)
  }

  for _, kind in plan.kinds {
    if kind.form is :pointer(target) { plan.stock.push(target) }
  }

  plan
}

// Returns a type that the plan has, or an array of one, or a pointer to one or to any record.
fn Plan.any_type(edit self, edit rng: Rng, records: [Text]) -> Text {
  small = @kinds.keys().filter(name => @kinds[name].size <= max_size / 4)
  known = small[rng.below(small.size)]
  match rng.below(6) {
    0 => @add_pointer(records[rng.below(records.size)])
    1 => @add_pointer(known)
    2 => @add_array(known, 1 + rng.below(3))
    else => known
  }
}

fn Plan.add_pointer(edit self, target: Str) -> Text {
  name = "*{target}"
  @kinds[name] = Kind { size: @pointer_size, alignment: @pointer_size, form: :pointer(target) }
  name
}

fn Plan.add_array(edit self, element: Str, count: Int) -> Text {
  name = "[{count}]{element}"
  Kind { size, alignment, .. } = @kinds[element]
  parts = List.filled_by(count, i => Part { step: "[{i}]", type_name: element, offset: i * size })
  @kinds[name] = Kind { size: count * size, alignment, form: :whole(parts) }
  name
}

// Pads a byte at a time.
fn Plan.add_record(edit self, name: Str, fields: [Text], is_union: Bool) {
  var parts = List<Part>(), size = 0, alignment = 1
  @declarations.add(if is_union { "union {name} \{" } else { "struct {name} \{" })
  for i, type_name in fields {
    field = @kinds[type_name]
    var offset = if is_union { 0 } else { size }
    while offset % field.alignment != 0 { offset += 1 }
    parts.push(Part { step: ".f{i}", type_name, offset })
    size = max(size, offset + field.size)
    alignment = max(alignment, field.alignment)
    @declarations.add(" f{i}: {type_name},")
  }

  while size % alignment != 0 { size += 1 }
  @declarations.add(" }\n")
  @kinds[name] = Kind {
    size,
    alignment,
    form: if is_union { :union(parts) } else { :whole(parts) },
  }
}
