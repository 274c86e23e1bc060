import ./description { FieldPath, Number }
import ./helpers { describe, mistake_in }

const declarations = """
  struct Node \{ count: u8, next: *Node, tags: *[2]i8, file: *Opaque }
  let node: Node

  """

test "a path follows pointers by itself, and comparisons chain" {
  facts = describe(declarations + "-1 < node.next->tags[1] + 2 <= 0x10  # note").facts
  path = FieldPath { object: 0, steps: [:enter(1), :follow, :enter(2), :follow, :enter(1)] }
  middle = Number { field: path, constant: 2 }
  expect facts == [
    Fact {
      file: "in",
      line: 3,
      text: "-1 < node.next->tags[1] + 2 <= 0x10",
      comparisons: [
        :numbers(Number { field: none, constant: -1 }, :below, middle),
        :numbers(middle, :at_most, Number { field: none, constant: 16 }),
      ],
    },
  ]
}

test "a pointer is null, a field's value or an address" {
  facts = describe(declarations + "null != node.next == &*node.next").facts
  next = FieldPath { object: 0, steps: [:enter(1)] }
  target = FieldPath { object: 0, steps: [:enter(1), :follow] }
  expect facts[0].comparisons
    == [:different(:null, :stored_in(next)), :same(:stored_in(next), :address_of(target))]
}

table BadFact | text: Str               | mistake: Str {
  no_object   | "other.count == 1"      | "3:1: `other` hasn't been declared by `let`"
  no_field    | "node.size == 1"        | "3:6: `Node` has no field `size`"
  past_end    | "node.tags[2] == 1"     | "3:11: `[2]i8` has no element 2"
  not_array   | "node.count[0] == 1"    | "3:12: `u8` has no element 0"
  not_pointer | "*node.count == 1"      | "3:1: `u8` isn't a pointer"
  no_relation | "node.count = 1"        | "3:12: expected ==, !=, <, <=, > or >="
  no_operand  | "node.count =="         | "3:14: expected a path, a number or null"
  record      | "node == node"          | "3:1: `node` isn't a number or a pointer. Its address is `&node`"
  mixed       | "node.next == 0"        | "3:11: a pointer can't be compared with a number"
  ordered     | "node.next < &node"     | "3:11: pointers can only be compared by == and !="
  two_types   | "&node == &node.count"  | "3:7: `*Node` and `*u8` are different types, so they can't be compared"
  opaque      | "node.file != null"     | "3:11: `Opaque` isn't defined yet, so no object of it can be made"
  moved_left  | "node.next + 1 == null" | "3:11: expected ==, !=, <, <=, > or >="
  moved_right | "null == node.next - 1" | "3:19: expected the end of the line"
  into_opaque | "node.file.x == 1"      | "3:11: `Opaque` isn't defined yet, so no object of it can be made"
}

test "a mistake in a fact is located and explained" {
  bad = each(BadFact.all)
  expect mistake_in(declarations + bad.text) == bad.mistake
}

test "a comment ends at a carriage return" {
  description = describe("# a byte\rlet a: u8\ra == 5\r")
  expect description.facts.map(fact => (fact.line, fact.text)) == [(3, "a == 5")]
}

table LineEnd | text: Str {
  lf          | "\n"
  cr_lf       | "\r\n"
  cr          | "\r"
}

data Line { has_fact: Bool, comment: Text?, end: LineEnd }

test "every fact is read, with its line, whatever comments and line ends are around it" (
  lines: [Line],
) {
  var text = "let a: u8\n", stated = List<(Int, Text)>()
  for i, line in lines {
    if line.has_fact { stated.push((i + 2, "a != {i}")) }
    text.add(if line.has_fact { "a != {i}" } else { " " })
    if line.comment is some(words) { text.add("#" + words.replace("\r", "").replace("\n", "")) }
    text.add(line.end.text)
  }

  expect describe(text).facts.map(fact => (fact.line, fact.text)) == stated
}
