// Long tables, whose cost has to be in step with their length however they're written. Work is
// counted and not timed here, and test/large_tables.sh has the real sizes.
import random { Rng }
import server/scenarios { CommandResult, run_command }
import ./budget { Budget, usual_limit }
import ./helpers { describe }
import ./main { with_tool }
import ./places { Clash }
import ./solve { Solution }

// Fails with Undecided if it takes more than a few times the work of the plainest facts.
fn solve_in_step(text: Str, head_start: Size = 0) -> Solution {
  description = describe(text)
  var budget = Budget.new(usual_limit, total_limit: head_start + 1500 * description.facts.size)
  solve.solve(description, description.all_facts(), edit budget)
}

fn sorted_numbers(text: Str, head_start: Size = 0) -> List<Int> {
  solve_in_step(text, head_start).numbers.map((_, choice) => Int(choice.value)).sorted()
}

const blocks = "const N = 5000\nstruct Block \{ start: u32, end: u32 }\nlet b: [N]Block\n"

fn in_either_order(one: Str, other: Str) -> Text { each("{one}\n{other}\n", "{other}\n{one}\n") }

test "blocks in order are packed from 0" {
  order = each("b[i - 1].end <= b[i].start", "b[i].end <= b[i - 1].start")
  (sizes, size) = each(
    ("b[i].end == b[i].start + 16", 16),
    ("b[i].start + 16 == b[i].end", 16),
    ("b[i].start < b[i].end <= b[i].start + 16", 1),
  )
  facts = in_either_order("for i in 1..N - 1: {order}", "for i in 0..N - 1: {sizes}")
  expect sorted_numbers(blocks + facts) == List.filled_by(10_000, i => (i + 1) / 2 * size)
}

test "times that rise, but not too quickly, count up from 0" {
  facts =
    in_either_order("for i in 1..4999: t[i - 1] < t[i]", "for i in 2..4999: t[i] <= t[i - 2] + 100")
  expect sorted_numbers("let t: [5000]u32\n{facts}") == List.filled_by(5000, i => i)
}

// A `!=` is settled as in a short table until that has proved slow, which costs up to this much.
const slow_start = 150_000_000

fn free_list() -> Text {
  apart = each("b[i - 1].end != b[i].start", "b[i].start != b[i - 1].end")
  blocks + in_either_order(
    "for i in 0..N - 1: b[i].start < b[i].end\nfor i in 1..N - 1: b[i - 1].end <= b[i].start",
    "for i in 1..N - 1: {apart}",
  )
}

test "a free list whose blocks don't touch counts up from 0" {
  expect sorted_numbers(free_list(), slow_start) == List.filled_by(10_000, i => i)
}

test "a free list that's a byte short is a conflict" {
  expect solve_in_step(free_list() + "b[N - 1].end == 2 * N - 2", slow_start) fails Clash.no_values
}

test "a sorted array rises as little as its `!=` lets it" {
  (order, apart, expected) = each(
    ("a[i - 1] < a[i]", "1..9999: a[i] != a[i - 1] + 1", List.filled_by(10_000, i => 2 * i)),
    ("a[i - 1] <= a[i]", "2..9999: a[i - 2] != a[i]", List.filled_by(10_000, i => i / 2)),
  )
  facts = in_either_order("for i in 1..9999: {order}", "for i in {apart}")
  expect sorted_numbers("let a: [10000]u32\n{facts}", slow_start) == expected
}

// A made-up table of records with three fields, whose numbers rise or fall evenly along it.
type Table { rng: Rng, row_count: Int, slope: Int, offsets: List<Int> }

fn Table.new(seed: Int, row_count: Int) -> Table {
  var rng = random.new(seed)
  Table { row_count, slope: rng.below(11) - 5, offsets: List.filled_by(3, _ => rng.below(5)), rng }
}

fn Table.value(self, row: Int, field: Int) -> Int { 100_000 + @slope * row + @offsets[field] }

// A field, and one in the row that's `distance` before it.
type Pair { field: Int, earlier_field: Int, distance: Int }

fn Table.difference(self, pair: Pair) -> Int {
  @value(pair.distance, pair.field) - @value(0, pair.earlier_field)
}

table turned(symbol: Str) -> Str {
  ">=" => "<="
  "<=" => ">="
  "==" => "=="
  else => "!="
}

// Compares a pair in each row. The sides may be either way round, and the rows in any order.
fn Table.rule(edit self, pair: Pair, symbol: Str, offset: Int) -> Text {
  count = @row_count - pair.distance
  stride = [1, count - 1, 389][@rng.below(3)]
  left = "t[{pair.distance} + k * {stride} % {count}][{pair.field}]"
  right = "t[k * {stride} % {count}][{pair.earlier_field}] + {offset}"
  fact = if @rng.below(2) == 0 {
    "{left} {symbol} {right}"
  } else {
    "{right} {turned(symbol)} {left}"
  }

  "for k in 0..{count - 1}: {fact}"
}

fn Table.rule_between_neighbors(edit self) -> Text {
  pair = Pair { field: @rng.below(3), earlier_field: @rng.below(3), distance: @rng.below(3) }
  slack = [0, 0, 1, 2, 100][@rng.below(5)]
  match @rng.below(5) {
    0 => @rule(pair, "==", @difference(pair))
    1 | 2 => @rule(pair, ">=", @difference(pair) - slack)
    else => @rule(pair, "<=", @difference(pair) + slack)
  }
}

// Sorts a field with a step to spare, and rules out the closest that two of its rows could be.
fn Table.sorted_and_apart(edit self) -> List<Text> {
  (symbol, step) = if @slope > 0 { (">=", @slope - 1) } else { ("<=", @slope + 1) }
  (field, distance) = (@rng.below(3), [1, 1, 2, 5][@rng.below(4)])
  pair = Pair { field, earlier_field: field, distance: 1 }
  [@rule(pair, symbol, step), @rule(Pair { ..pair, distance }, "!=", step * distance)]
}

// Adds more facts that the table meets. Some pin a field, or compare two numbers with every row.
fn Table.facts(edit self, take lines: List<Text>) -> Text {
  for _ in 0..2 + @rng.below(4) { lines.push(@rule_between_neighbors()) }
  if @rng.below(2) == 0 {
    row = [0, @row_count / 2, @row_count - 1][@rng.below(3)]
    lines.push("t[{row}][0] == {@value(row, 0)}")
  }

  if @rng.below(3) == 0 {
    lines.push("for i in 0..{@row_count - 1}: base <= t[i][0] <= top")
    lines.push("top <= base + {10 * @row_count}")
  }

  @rng.shuffle(edit lines)
  integer = ["u32", "i32"][@rng.below(2)]
  "let t: [{@row_count}][3]{integer}\nlet base: u32\nlet top: u32\n" + lines.join("\n")
}

test "a table with any rules between its neighbors is solved in step with its length" {
  first_seed = each(0, 100, 200)
  for seed in first_seed..first_seed + 100 {
    var drawn = Table(seed, 1000)
    expect solve_in_step(drawn.facts([])) succeeds
  }
}

test "a table whose rows are kept apart by `!=` is solved in step with its length" {
  set_time_limit(120s)
  first_seed = each(0, 15, 30, 45)
  for seed in first_seed..first_seed + 15 {
    var drawn = Table(seed, 5000)
    lines = drawn.sorted_and_apart()
    expect solve_in_step(drawn.facts(lines), slow_start) succeeds
  }
}

test "a sorted table is moved past values that each row has to avoid" {
  integer = each("u32", "i32")
  (rival, facts) = each(("i", ""), ("b[i]", "for i in 1..4999: b[i - 1] < b[i]"))
  text = "let a: [5000]{integer}\nlet b: [5000]{integer}\n{facts}\n"
    + in_either_order("for i in 1..4999: a[i - 1] <= a[i]", "for i in 0..4999: a[i] != {rival}")
  expect sorted_numbers(text, slow_start).last() == 5000
}

test "a field is moved past a run of values that rises" {
  expect sorted_numbers("let x: u32\nfor i in 0..19999: x != i") == [20_000]
  expect sorted_numbers("let x: i32\nx < 0\nfor i in 1..20000: x != -i") == [-20_001]
}

test "a run of values is passed in step with its length, however it's written" {
  (integer, start, sign) =
    each(("u32", "x >= 0", "+"), ("i32", "x >= 0", "+"), ("i32", "x <= 0", "-"))
  index = each("k", "2999 - k", "k * 389 % 3000")
  (setup, value) = each(
    ("", "0 {sign} ({index})"),
    (if sign == "+" { "0 <= base <= x" } else { "x <= base <= 0" }, "base {sign} ({index})"),
    ("for k in 0..2999: taken[k] == 0 {sign} (2999 - k)", "taken[{index}]"),
  )

  run = each("x != {value}", "{value} != x")
  declarations = "let x: {integer}\nlet base: {integer}\nlet taken: [3000]{integer}\n{start}\n"
  numbers = sorted_numbers(declarations + in_either_order(setup, "for k in 0..2999: {run}"))
  expect if sign == "+" { numbers.last() == 3000 } else { numbers.first() == -3000 }
}

test "a run that reaches the end of a field's range is passed the other way, or is a conflict" {
  value = each("k - 3000", "3000 - k", "k * 389 % 6001 - 3000")
  facts = "let x: i32\nx <= 3000\nfor k in 0..6000: x != {value}\n"
  expect sorted_numbers(facts) == [-3001]
  expect solve_in_step(facts + "x >= -3000") fails Clash.no_values
}

const three_blocks = "const N = 3\nstruct Block \{ start: u32, end: u32 }\nlet b: [N]Block\n"

test "the ranges of blocks that don't touch take no account of `!=`" with scenarios {
  facts = """
    for i in 0..N - 1: b[i].start < b[i].end
    for i in 1..N - 1: b[i - 1].end <= b[i].start
    for i in 1..N - 1: b[i - 1].end != b[i].start
    """
  map = """
    24 bytes at 0x10000, 8-byte pointers, little-endian

    offset  address  size  name        type      value
         0  0x10000    24  b           [3]Block
         0  0x10000     4  b[0].start  u32       0 in 0..4294967292
         4  0x10004     4  b[0].end    u32       1 in 1..4294967293
         8  0x10008     4  b[1].start  u32       2 in 1..4294967293
        12  0x1000c     4  b[1].end    u32       3 in 2..4294967294
        16  0x10010     4  b[2].start  u32       4 in 2..4294967294
        20  0x10014     4  b[2].end    u32       5 in 3..4294967295

    """
  with_tool(() => {
    expect run_command("-", input: three_blocks + facts) == CommandResult { stdout: map }
  })
}

test "blocks that go down have exact ranges" with scenarios {
  facts = """
    for i in 1..N - 1: b[i].end <= b[i - 1].start
    for i in 0..N - 1: b[i].start + 16 == b[i].end
    """
  map = """
    24 bytes at 0x10000, 8-byte pointers, little-endian

    offset  address  size  name        type      value
         0  0x10000    24  b           [3]Block
         0  0x10000     4  b[0].start  u32       32 in 32..4294967279
         4  0x10004     4  b[0].end    u32       48 in 48..4294967295
         8  0x10008     4  b[1].start  u32       16 in 16..4294967263
        12  0x1000c     4  b[1].end    u32       32 in 32..4294967279
        16  0x10010     4  b[2].start  u32       0 in 0..4294967247
        20  0x10014     4  b[2].end    u32       16 in 16..4294967263

    """
  with_tool(() => {
    expect run_command("-", input: three_blocks + facts) == CommandResult { stdout: map }
  })
}
