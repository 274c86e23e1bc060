import ./helpers { describe }

const declarations = """
  struct Node \{ count: u8, level: i8, id: u64, next: *Node }
  let a: Node
  let b: Node

  """

// Lists each number that the facts mention, as "value in low..high".
fn numbers_for(facts: Str) -> List<Text> {
  description = describe(declarations + facts)
  var budget = Budget.new(none)
  solution = solve(description, description.all_facts(), edit budget)
  solution.numbers.map((_, choice) => "{choice.value} in {choice.range.low}..{choice.range.high}")
}

test "each relation narrows a field from its type's range" {
  expect numbers_for("a.count > 5") == ["6 in 6..255"]
  expect numbers_for("a.count >= 5") == ["5 in 5..255"]
  expect numbers_for("a.level < -5") == ["-6 in -128..-6"]
  expect numbers_for("a.level <= 5") == ["0 in -128..5"]
  expect numbers_for("a.level - 1 == 5") == ["6 in 6..6"]
  expect numbers_for("a.level != 0") == ["1 in -128..127"]
}

test "fields of different types narrow each other" {
  expect numbers_for("a.count + 100 < a.level") == ["0 in 0..26", "101 in 101..127"]
}

test "a sum doesn't wrap, and a value doesn't leave its type" {
  expect numbers_for("a.id + 1 > 0xffff_ffff_ffff_ffff").size == 1
  expect numbers_for("a.count + 1 == 0") fails Clash.no_values
  expect numbers_for("a.id > 0xffff_ffff_ffff_ffff") fails Clash.no_values
  expect numbers_for("a.count != 255 <= a.count") fails Clash.no_values
  expect numbers_for("1 > 2") fails Clash.no_values
}

test "merged objects share their numbers, whichever fact comes first" {
  expect numbers_for("a.count > 5\nb.count < 9\n&a == &b") == ["6 in 6..8"]
  expect numbers_for("a.next.count < a.count\na.next == &a") fails Clash.no_values
}

test "a difference holds against a merge that's stated later" {
  expect numbers_for("a.next != b.next\n&a == &b") fails Clash.same_and_different
}

// Many values would do. These are the ones that have always been chosen.
test "speeding up long runs of values leaves the choices among short ones alone" {
  facts = """
    let v: [3]i8
    v[0] <= v[2] + 3
    v[2] <= 89
    for i in -19..33: v[2] != -i
    for i in -43..87: v[2] != v[1] - i
    v[1] <= 85
    """
  expect numbers_for(facts) == ["0 in -128..92", "20 in -128..89", "-24 in -128..85"]
}
