import ./helpers { describe, mistake_in }

// Returns the values that are shown with each fact that these ranges state.
fn values_in(ranges: Str) -> Text {
  line = "for {ranges}: 0 == 0"
  describe("{line}  # note").facts.map(fact => fact.text.trim_prefix(line)).join("")
}

test values_in {
  "i in -1..1"                                   => " (i = -1) (i = 0) (i = 1)"
  "i in 3..3"                                    => " (i = 3)"
  "i in 3..2"                                    => ""
  "i in 0..1, j in 5..6"                         => " (i = 0, j = 5) (i = 0, j = 6) (i = 1, j = 5) (i = 1, j = 6)"
  "i in 0..2, j in i + 1..2"                     => " (i = 0, j = 1) (i = 0, j = 2) (i = 1, j = 2)"
  "i in 0..3, j in 1..i % 2, k in i..i"          => " (i = 1, j = 1, k = 1) (i = 3, j = 1, k = 3)"
  "i in 0xffffffffffffffff..0xffffffffffffffff"  => " (i = 18446744073709551615)"
  "for in 1..1, in in for..for, const in in..in" => " (for = 1, in = 1, const = 1)"
}

test "a line can have very many variables" {
  ranges = List.filled_by(50_000, i => "v{i} in {i}..{i}").join(", ")
  expect values_in(ranges).ends_with(", v49999 = 49999)")
}

test "a variable lasts only for its line" {
  expect describe("for i in 0..1: i < 2\nfor i in 0..2: i < 3\nlet i: u8\ni == 1").facts.size == 6
  expect mistake_in("for i in 0..1: i < 2\n0 < 1 + i")
    == "2:9: `i` hasn't been declared by `const` or `for`"
}

test "`for` and `in` can still name objects" {
  text = "struct S \{ in: *S }\nlet for: S\nlet in: *S\nfor.in == in\nfor (.in)\{2} == &for"
  expect describe(text).facts.size == 2
}

const declarations = "const N = 4\nstruct Node \{ key: [N]u8, next: *Node }\nlet a: Node\n"

test "an empty range states nothing, so its fields and its arithmetic aren't looked at" {
  line = each("for i in 1..0: a.key[N] == 1 / 0", "for i in 1..0, j in 0..1 / 0: a.nothing == null")
  expect describe(declarations + line).facts.is_empty()
}

test "a mistake in a range's fact ends with the first values that cause it" {
  (line, mistake) = each(
    ("for i in 0..9: a.key[i] < a.key[i + 1]", "33: `[4]u8` has no element 4 (i = 3)"),
    ("for i in 0..3, j in 0..3: a.key[j - i] == 0", "33: `[4]u8` has no element -1 (i = 1, j = 0)"),
    ("for i in 0..3: 6 / (2 - i) > 0", "18: a divisor has to be above zero (i = 2)"),
    ("for i in 0..3, j in 0..6 % (2 - i): 0 == 0", "26: a divisor has to be above zero (i = 2)"),
    ("for i in 0..1 / 0: 0 == 0", "15: a divisor has to be above zero"),
    (`for i in 0..3: &a.next{1 - i} != null`, "24: a count can't be negative, but is -1 (i = 2)"),
  )
  expect mistake_in(declarations + line) == "4:{mistake}"
}

test "bad syntax and undeclared names are mistakes even under an empty range" {
  (line, mistake) = each(
    ("for i in 1..0: b == 1", "16: `b` hasn't been declared by `let`"),
    ("for i in 1..0: a.key[j] == 1", "22: `j` hasn't been declared by `const` or `for`"),
    ("for i in 1..0, j in 0..j: 0 == 0", "24: `j` hasn't been declared by `const` or `for`"),
    ("for i in 1..0: a.key[i] * 2 == 1", "25: expected ==, !=, <, <=, > or >="),
    ("for i in 1..0: 0 == 0 0", "23: expected the end of the line"),
    ("for i in 1..0:\n0 == 0", "15: expected a path, a number or null"),
    ("for i in 1..0 0 == 0", "15: expected `,` or `:`"),
    ("for i in 1: 0 == 0", "11: expected `..`"),
    ("for i inside 1..0: 0 == 0", "7: expected `in`"),
    ("for i in 1..0, i in 1..0: 0 == 0", "16: `i` is already a variable"),
    ("for N in 1..0: 0 == 0", "5: `N` is already a constant"),
    ("for a in 1..0: 0 == 0", "5: `a` is already an object"),
    ("for let in 1..0: 0 == 0", "5: `let` is a keyword"),
  )
  expect mistake_in(declarations + line) == "4:{mistake}"
}
