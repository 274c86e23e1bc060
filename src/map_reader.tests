// Reads a map as a tester would, and compares it with the image. It calls none of the program's
// code.
import codec
import ./drawings { Drawing }
import ./dumps { Dump }
import ./plans { Plan }
import ./worlds { Side }

type Row { offset: Int, address: i128, size: Int, name: Text, type_name: Text, value: List<Text> }

fn number_in(word: Str) -> i128 {
  if word.strip_prefix("-") is some(digits) { return -number_in(digits) }
  (digits, radix) = if word.starts_with("0x") { (word[2..], 16) } else { (word, 10) }
  var number: i128 = 0
  for digit in digits.bytes {
    number = number * radix + (digit.to_digit(radix) else panic("{word} should be a number"))
  }

  number
}

fn row_in(line: Str) -> Row {
  words: List<Text> = line.words().map(word => Text(word))
  Row {
    offset: Int(number_in(words[0])),
    address: number_in(words[1]),
    size: Int(number_in(words[2])),
    name: words[3],
    type_name: words[4],
    value: words[5..],
  }
}

fn row_named(rows: [Row], name: Str) -> Row {
  rows.first_where(row => row.name == name) else panic("{name} should have a row")
}

// Returns the offset and the type of a name such as `#2.f0[1]`, by its object's row and the plan.
fn look_up(plan: Plan, rows: [Row], name: Str) -> (Int, Text) {
  object = name.cut('.').0.cut('[').0
  row = row_named(rows, object)
  var offset = row.offset, type_name = row.type_name, rest = name[object.size..]
  while not rest.is_empty() {
    parts = plan.kinds[type_name].parts().filter(part => rest.starts_with(part.step))
    part = parts.max_by(part => part.step.size) else panic("{type_name} should have {rest}")
    offset += part.offset
    type_name = part.type_name
    rest = rest[part.step.size..]
  }

  (offset, type_name)
}

// The facts are true of a made-up memory. The map and the bytes are what the program made of them.
pub fn expect_map_matches(
  drawing: Drawing,
  base: u64,
  endian: Str,
  map: Str,
  bytes: [u8],
  fill: u8 = 0,
) {
  Drawing { plan, facts } = drawing
  lines = map.lines()
  var machine = "{plan.pointer_size}-byte pointers, {endian}-endian"
  if fill != 0 { machine.add(", filled with 0x{codec.hex([fill])}") }
  expect lines[0] == "{bytes.size.with_noun("byte", "bytes")} at 0x{base.hex(1)}, {machine}"

  rows = lines[3..].map(line => row_in(line))
  expect rows.map(row => row.offset).is_sorted()
  expect Set.of(rows.map(row => row.name)).size == rows.size
  for (name, type_name) in plan.names { expect row_named(rows, name).type_name == type_name }

  named_offsets = plan.names.map(((name, _)) => row_named(rows, name).offset)
  dump = Dump { plan, base, is_big_endian: endian == "big", bytes, named_offsets }
  mentioned = dump.bytes_read_by(facts)
  for row in rows {
    expect_row_matches(dump, rows, row, is_mentioned: mentioned.has(row.offset))
  }

  expect_rows_explain_bytes(plan, rows, bytes, fill)
  for at, byte in bytes { expect byte == fill or mentioned.has(at) }
  for fact in facts { expect dump.meets(fact) }
  for side in facts.flat_map(fact => [fact.left, fact.right]) {
    expect_path_has_rows(dump, rows, side)
  }
}

fn expect_row_matches(dump: Dump, rows: [Row], row: Row, is_mentioned: Bool) {
  kind = dump.plan.kinds[row.type_name]
  expect row.address == dump.base + row.offset and row.address % kind.alignment == 0
  expect row.size == kind.size
  expect look_up(dump.plan, rows, row.name) == (row.offset, row.type_name)
  if row.value is ["is", other] {
    expect look_up(dump.plan, rows, other) == (row.offset, row.type_name)
    return
  }

  match kind.form {
    :number(lowest, highest) => {
      (low, high) = range_in(row)
      expect number_in(row.value[0]) == dump.value_at(row.offset, row.type_name)
      expect lowest <= low <= number_in(row.value[0]) <= high <= highest
    }
    :pointer(target) => {
      stored = dump.value_at(row.offset, row.type_name)
      expect (row.value == ["null"]) == (stored == 0)
      if stored != 0 and not is_mentioned {
        expect row.value == ["0x{u64(stored).hex(1)}"]
      } else if stored != 0 {
        expect row.value.size == 1 and row.value[0].starts_with("&")
        expect look_up(dump.plan, rows, row.value[0][1..]) == (Int(stored - dump.base), target)
      }
    }
    :whole(_) | :union(_) => expect row.value.is_empty()
  }
}

fn range_in(row: Row) -> (i128, i128) {
  if row.value is [only] { return (number_in(only), number_in(only)) }
  [_, "in", range] = row.value else panic("{row.name} should have a value and a range")
  (low, high) = range.cut_text("..")
  (number_in(low), number_in(high else ""))
}

// Each byte is in just one outermost object, and holds the fill unless a row gives it a value.
fn expect_rows_explain_bytes(plan: Plan, rows: [Row], bytes: [u8], fill: u8) {
  var end = 0, unexplained = copy bytes
  for row in rows {
    is_part = row.name.contains(".") or row.name.contains("[")
    if not is_part and row.value is not ["is", _] {
      expect row.offset == end
      end += row.size
    }

    if plan.kinds[row.type_name].parts().is_empty() {
      for at in row.offset..row.offset + row.size { unexplained[at] = fill }
    }
  }

  expect end == bytes.size and unexplained.all(byte => byte == fill)
}

// Each number and pointer on a path has a row. The made-up memory meets the facts too, so the range
// of a number that's compared has to allow its value there.
fn expect_path_has_rows(dump: Dump, rows: [Row], side: Side) {
  for route in side.routes {
    form = dump.plan.kinds[route.type_name].form
    if form is :whole(_) | :union(_) { continue }

    offset = dump.offset_of(route)
    found = rows.filter(row => {
      row.offset == offset and row.type_name == route.type_name and row.value is not ["is", _]
    })

    expect found.size == 1
    if form is :number(_, _) and side.role is :number {
      (low, high) = range_in(found[0])
      expect low <= route.value <= high
    }
  }
}
