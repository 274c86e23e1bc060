// Long tables, whose cost has to be in step with their length however they're written. Work is
// counted and not timed here, and test/large_tables.sh has the real sizes.
import ./budget { Budget, usual_limit }
import ./helpers { describe }
import ./solve { Solution }

// Fails with Undecided if it takes more than a few times the work of the plainest facts.
fn solve_in_step(text: Str) -> Solution {
  description = describe(text)
  var budget = Budget.new(usual_limit, total_limit: 1500 * description.facts.size)
  solve.solve(description, description.all_facts(), edit budget)
}

fn sorted_numbers(text: Str) -> List<Int> {
  solve_in_step(text).numbers.map((_, choice) => Int(choice.value)).sorted()
}

const blocks = "const N = 5000\nstruct Block \{ start: u32, end: u32 }\nlet b: [N]Block\n"

fn in_either_order(one: Str, other: Str) -> Text { each("{one}\n{other}\n", "{other}\n{one}\n") }

test "blocks in order are packed from 0" {
  order = each("b[i - 1].end <= b[i].start", "b[i].end <= b[i - 1].start")
  (sizes, size) = each(
    ("b[i].end == b[i].start + 16", 16),
    ("b[i].start + 16 == b[i].end", 16),
    ("b[i].start < b[i].end <= b[i].start + 16", 1),
  )
  facts = in_either_order("for i in 1..N - 1: {order}", "for i in 0..N - 1: {sizes}")
  expect sorted_numbers(blocks + facts) == List.filled_by(10_000, i => (i + 1) / 2 * size)
}

test "times that rise, but not too quickly, count up from 0" {
  facts =
    in_either_order("for i in 1..4999: t[i - 1] < t[i]", "for i in 2..4999: t[i] <= t[i - 2] + 100")
  expect sorted_numbers("let t: [5000]u32\n{facts}") == List.filled_by(5000, i => i)
}
