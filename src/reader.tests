import ./parse { BadFile }

const declarations = "struct Node \{ key: u8, kids: [2]*Node, next: *Node }\nlet a: Node\n"

// Reads files named 1, 2 and so on, after the declarations. It leaves their `for` lines unwritten,
// unless one has a mistake.
fn first_pass(texts: [Text], is_limited: Bool = true) -> Text {
  var reader = Reader.new(:u64, is_limited)
  for i, text in [declarations] + texts {
    reader.add_file("{i}", text) catch BadFile { file, error } {
      return "{file}:{error.line}:{error.column}: {error.message}"
    }
  }

  "no mistake"
}

const too_many_values =
  "too many values: variables may take 2,000,000 in all, unless you give --no-limit"

const too_many_steps =
  "too many steps: repeats may stand for 10,000,000 in all, unless you give --no-limit"

test "variables may take 2,000,000 values, over all lines and files" {
  most: List<Text> = [
    "for i in 1..1000, j in 1..999: 0 == 0",
    "for i in 1..999_999, j in 9..0: 0 == 0",
  ]
  expect first_pass(most + ["for i in 1..1: 0 == 0"]) == "no mistake"
  expect first_pass(most + ["for i in 1..2: 0 == 0"]) == "3:1:10: {too_many_values}"
  expect first_pass(["for i in 1..1000, j in 1..2000: 0 == 0"])
    == "1:1:24: {too_many_values} (i = 1000)"
}

test "repeats may stand for 10,000,000 steps, over all lines and files" {
  most: List<Text> = [
    `for i in 1..2: &a.next{i * 1_000_000} == a(.kids[0]){1_000_000} != a.next.next.next`,
    `for i in 1..0: a.next{20_000_000} == null`,
    `for i in 1..3: a(.next.kids[1]){333_333} != null`,
  ]
  expect first_pass(most + [`a.next{3}.next{0} != null`]) == "no mistake"
  expect first_pass(most + [`a.next{3}.next{1} != null`]) == "4:1:16: {too_many_steps}"
  expect first_pass([`for i in 0..9999: &a.next{i} != null`])
    == "1:1:27: {too_many_steps} (i = 4472)"
}

test "the largest range and the largest count are too many" {
  expect first_pass(["for i in -0xffffffffffffffff..0xffffffffffffffff, j in 1..0: a.key == 1"])
    == "1:1:10: {too_many_values}"
  expect first_pass([`a(.kids[0]){0xffffffffffffffff} == null`]) == "1:1:13: {too_many_steps}"
}

test "without limits, a huge range or count runs on to its first mistake" {
  expect first_pass(["for i in 0..0xffffffffffffffff: a.kids[i] == null"], is_limited: false)
    == "1:1:40: `[2]*Node` has no element 2 (i = 2)"
  expect first_pass([`a.key{0xffffffffffffffff} == 1`], is_limited: false)
    == "1:1:3: `u8` has no field `key`"
}

test "a mistake in a line that was only counted comes before a later one" {
  later = each("b == 1", "a.nothing == 1", "for i in 0..1 / 0: 0 == 0", "let a: u8")
  expect first_pass(["for i in 0..2: a.kids[i] == null", later])
    == "1:1:23: `[2]*Node` has no element 2 (i = 2)"
  expect first_pass([`for i in 0..9: a.kids[i].next{5 - i} == null`])
    == "1:1:23: `[2]*Node` has no element 2 (i = 2)"
}

test "a `for` line can't use a record that's defined after it" {
  var reader = Reader.new(:u64, is_limited: true)
  reader.add_file("early", "let p: *Late\nfor i in 0..1: p.key >= i")
  reader.add_file("late", "struct Late \{ key: u8 }")
  expect reader.finish() fails BadFile { file: "early", .. }
}
