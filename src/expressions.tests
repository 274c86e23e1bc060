import ./helpers { describe, mistake_in }

const declarations = "const N = 10\nconst MAX = 0xffff_ffff_ffff_ffff\nlet a: u8\nlet row: [N]u8\n"

// Returns the number in one side of a comparison, which is what's added if it has a field.
fn constant_in(side: Str) -> i128 {
  :numbers(left, _, _) =
    describe("{declarations}{side} == 0").facts[0].comparisons[0] else panic("it compares numbers")
  left.constant
}

test constant_in {
  "2 + 3 * 4"        => 14
  "(2 + 3) * 4"      => 20
  "20 - 6 - 4"       => 10
  "100 / N / 3"      => 3
  "2 * 7 % 4 * 3"    => 6
  "-1 / 2"           => -1
  "-1 % 4"           => 3
  "-(1 / 2)"         => 0
  "0 - 1 % 4"        => -1
  "2 * -N - -1"      => -19
  "-MAX"             => -0xffff_ffff_ffff_ffff
  "-MAX / MAX"       => -1
  "MAX / 3 * 3"      => 0xffff_ffff_ffff_ffff
  "a - 2 * N - 3"    => -23
  "a - 1 / 2"        => 0
  "a + -1 / 2"       => -1
  "a - 1 % 4"        => -1
  "a-(N-1)+2"        => -7
  "row[N - 1] - MAX" => -0xffff_ffff_ffff_ffff
}

test "an expression can be very long or very deep" {
  expect constant_in("a" + " + 1".repeat(100_000)) == 100_000
  expect constant_in("-(".repeat(100_001) + "7" + ")".repeat(100_001)) == -7
}

test "an expression can be an array's size or an index" {
  short = describe("const N = 2\nstruct N \{ N: [N * 2]*[N + 1]u8 }\nlet s: N\ns.N[N][-1 % 3] == N")
  long = describe("\nstruct N \{ N: [4]*[3]u8 }\nlet s: N\ns.N[2][2] == 2")
  expect short.layouts.shapes == long.layouts.shapes
  expect short.facts[0].comparisons == long.facts[0].comparisons
}

test "`const` can still be a name" {
  expect describe("let const: u8\nconst == 1\nconst + 1 > 0").facts.size == 2
  expect describe("const const = 1\nconst - 1 == 0").facts.size == 1
}

const field_too_late =
  "`a` is an object, and a field can only come first in its side of a comparison"

test "a mistake in an expression or a constant is located and explained" {
  (line, mistake) = each(
    ("a == 1 / 0", "8: a divisor has to be above zero"),
    ("a == 1 % -N", "8: a divisor has to be above zero"),
    ("a == MAX + 1 - 1", "10: the result needs more than 64 bits"),
    ("a == -MAX - 1", "11: the result needs more than 64 bits"),
    ("a == MAX * MAX", "10: the result needs more than 64 bits"),
    ("a + MAX + 1 == 0", "9: the result needs more than 64 bits"),
    ("a == (1 + 2", "12: expected `)`"),
    ("a == 1 + 2)", "11: expected the end of the line"),
    ("a == 1 +", "9: expected a number of at most 64 bits"),
    ("a * 2 == 4", "3: expected ==, !=, <, <=, > or >="),
    ("2 * a == 4", "5: {field_too_late}"),
    ("-a == 4", "2: {field_too_late}"),
    ("a + a == 4", "5: {field_too_late}"),
    ("row[a] == 4", "5: {field_too_late}"),
    ("row[1 - 2] == 4", "5: `[10]u8` has no element -1"),
    ("let b: [1 - N]u8", "9: an array needs at least one element"),
    ("const M = M", "11: `M` hasn't been declared by `const` or `for`"),
    ("const M 1", "9: expected `=`"),
    ("const N = 1", "7: `N` is already a constant"),
    ("let N: u8", "5: `N` is already a constant"),
    ("const a = 1", "7: `a` is already an object"),
    ("const union = 1", "7: `union` is a keyword"),
  )
  expect mistake_in(declarations + line) == "5:{mistake}"
}
