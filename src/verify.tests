import ./helpers { describe }

const declarations = """
  union Tag \{ signed: i8, unsigned: u8 }
  struct Node \{ next: *Node, count: u16, tag: Tag }
  let node: Node

  """

// The image has two nodes, at 0x10 and 0x20. The first points to the second, which points to
// `last`.
fn flaw_in(facts: Str, last: u8 = 0x10) -> (Size?, Flaw)? {
  first: List<u8> = [0x20, 0, 0, 0, 0, 0, 0, 0, 1, 2, 0xff, 0, 0, 0, 0, 0]
  second: List<u8> = [last, 0, 0, 0, 0, 0, 0, 0, 7, 0, 0, 0, 0, 0, 0, 0]
  image = Image { base: 0x10, order: :little, bytes: first + second, named_offsets: [0] }
  first_flaw(describe(declarations + facts), image)
}

test "true facts are accepted" {
  expect flaw_in("node.count == 0x201\nnode.tag.signed == -1") is none
  expect flaw_in("node.next.next == &node != node.next != null") is none
  expect flaw_in("node.next.next == null", last: 0) is none
  expect flaw_in("node.tag.unsigned + 1 == 256\nnode.next.tag.signed == 0") is none
}

test "each relation is tried below, at and above a field's value" {
  (symbol, accepted) =
    each(("==", "7"), ("!=", "68"), ("<", "8"), ("<=", "78"), (">", "6"), (">=", "67"))
  true_of = ["6", "7", "8"].filter(limit => flaw_in("node.next.count {symbol} {limit}") is none)
  expect true_of.join("") == accepted
}

test "a false fact is found" {
  fact = each("node.next == null", "node.next == &node", "&node != node.next.next", "0 < 1 < 1")
  expect flaw_in("1 == 1\n{fact}") == (1, :untrue)
}

test "a pointer that's followed has to be aligned, and its object inside the image" {
  fact = "node.next.next.count >= 0"
  expect flaw_in(fact, last: each(0, 0x08, 0x28)) == (0, :outside_image)
  expect flaw_in(fact, last: 0x14) == (0, :misaligned)
}

test "two members of one union are found, even by different paths" {
  expect flaw_in("node.tag.signed < 0\nnode.next.next.tag.unsigned > 0") == (1, :second_member)
}

test "a pointer that's only compared can't dangle either" {
  fact = each("node.next.next != null", "node.next.next == node.next.next")
  expect flaw_in(fact, last: each(0x08, 0x28)) == (0, :outside_image)
  expect flaw_in(fact, last: 0x14) == (0, :misaligned)
}

test "a named object is checked even if no fact mentions it" {
  description = describe("let a: u16\nlet b: u16\na == 0")
  (offset, flaw) = each((1, Flaw.misaligned), (4, Flaw.outside_image))
  image = Image { base: 8, order: :little, bytes: [0, 0, 0, 0], named_offsets: [0, offset] }
  expect first_flaw(description, image) == (none, flaw)
}
