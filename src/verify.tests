import ./helpers { describe }

const declarations = """
  union Tag \{ signed: i8, unsigned: u8 }
  struct Node \{ next: *Node, count: u16, tag: Tag }
  let node: Node

  """

// The image has two nodes, at 0x10 and 0x20. The first points to the second, which points to
// `last`.
fn flaw_in(facts: Str, last: u8 = 0x10) -> (Size?, Flaw)? {
  first: List<u8> = [0x20, 0, 0, 0, 0, 0, 0, 0, 1, 2, 0xff, 0, 0, 0, 0, 0]
  second: List<u8> = [last, 0, 0, 0, 0, 0, 0, 0, 7, 0, 0, 0, 0, 0, 0, 0]
  image = Image { base: 0x10, order: :little, bytes: first + second, named_offsets: [0] }
  _ = walk(describe(declarations + facts), image) catch Finding { fact, flaw } {
    return (fact, flaw)
  }

  none
}

test "true facts are accepted" {
  expect flaw_in("node.count == 0x201\nnode.tag.signed == -1") is none
  expect flaw_in("node.next.next == &node != node.next != null") is none
  expect flaw_in("node.next.next == null", last: 0) is none
  expect flaw_in("node.tag.unsigned + 1 == 256\nnode.next.tag.signed == 0") is none
}

test "each relation is tried below, at and above a field's value" {
  (symbol, accepted) =
    each(("==", "7"), ("!=", "68"), ("<", "8"), ("<=", "78"), (">", "6"), (">=", "67"))
  true_of = ["6", "7", "8"].filter(limit => flaw_in("node.next.count {symbol} {limit}") is none)
  expect true_of.join("") == accepted
}

test "a false fact is found" {
  fact = each("node.next == null", "node.next == &node", "&node != node.next.next", "0 < 1 < 1")
  expect flaw_in("1 == 1\n{fact}") == (1, :untrue)
}

test "a pointer that's followed has to be aligned, and its object inside the image" {
  fact = "node.next.next.count >= 0"
  expect flaw_in(fact, last: each(0, 0x08, 0x28)) == (0, :outside_image)
  expect flaw_in(fact, last: 0x14) == (0, :misaligned)
}

test "two members of one union are found, even by different paths" {
  expect flaw_in("node.tag.signed < 0\nnode.next.next.tag.unsigned > 0") == (1, :second_member)
}

test "a pointer that's only compared can't dangle either" {
  fact = each("node.next.next != null", "node.next.next == node.next.next")
  expect flaw_in(fact, last: each(0x08, 0x28)) == (0, :outside_image)
  expect flaw_in(fact, last: 0x14) == (0, :misaligned)
}

test "a named object is checked even if no fact mentions it" {
  description = describe("let a: u16\nlet b: u16\na == 0")
  (offset, flaw) = each((1, Flaw.misaligned), (4, Flaw.outside_image))
  image = Image { base: 8, order: :little, bytes: [0, 0, 0, 0], named_offsets: [0, offset] }
  expect first_flaw(description, image) == (none, flaw)
}

// Checks an image at address 8, whose pointers have two bytes.
fn flaw_of(text: Str, bytes: List<u8>, named_offsets: List<Size>) -> Flaw? {
  image = Image { base: 8, order: :little, bytes, named_offsets }
  first_flaw(describe(text, :u16), image)?.1
}

test "two named objects share bytes only if a fact says so" {
  expect flaw_of("let a: u8\nlet b: u8\n&a == &b", [0], [0, 0]) is none
  expect flaw_of("let a: u8\nlet b: u8\n" + each("", "a == b"), [0], [0, 0]) == :sharing(:overlap)

  row = "let row: [2]u8\nlet cell: u8\n"
  expect flaw_of(row + "&cell == &row[1]", [0, 0], [0, 1]) is none
  expect flaw_of(row + "&cell != &row[0]", [0, 0], [0, 1]) == :sharing(:overlap)
}

test "two pointers share a target only if the facts say so" {
  pointers = "let p: *u8\nlet q: *u8\n"
  bytes: List<u8> = [12, 0, 12, 0, 7]
  expect flaw_of(pointers + "p == q != null", bytes, [0, 2]) is none
  expect flaw_of(pointers + each("p != null != q", "*p == *q"), bytes, [0, 2]) == :sharing(:overlap)
}

test "a pointer that leads back to its own object doesn't justify itself" {
  link = "struct Link \{ next: *Link }\nlet a: Link\n"
  expect flaw_of(link + "a.next.next != null", [8, 0], [0]) == :sharing(:overlap)
  expect flaw_of(link + "a.next.next == &a", [8, 0], [0]) == :sharing(:overlap)
  expect flaw_of(link + "a.next.next == &a == a.next.next.next", [8, 0], [0]) is none
}

test "objects that a fact ties together still can't straddle each other" {
  rows = "let a: [2]u8\nlet b: [2]u8\n&a[1] == &b[0]"
  expect flaw_of(rows, [0, 0, 0], [0, 1]) == :sharing(:overlap)
}

test "a byte that's in no object is found, wherever it is" {
  offsets: List<Size> = each([1, 2], [0, 2], [0, 1])
  expect flaw_of("let a: u8\nlet b: u8", [0, 0, 0], offsets) == :sharing(:unused_byte)
}
