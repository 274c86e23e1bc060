import ./helpers { describe, mistake_in }

const declarations = """
  struct Tree \{ key: u8, next: *Tree, kids: [2]*Tree, grid: [2][2]u8 }
  let root: *Tree

  """

fn comparisons_in(facts: Str) -> List<List<Comparison>> {
  describe(declarations + facts).facts.map(fact => fact.comparisons)
}

test "a repeat stands for its steps" {
  (short, long) = each(
    (`root.next{3}.key == 1`, "root.next.next.next.key == 1"),
    (`root->next{1 + 1} == root.next{0}`, "root->next->next == root"),
    (`root(.kids[1]->next){2} != null`, "root.kids[1]->next.kids[1]->next != null"),
    (`&*root.next{2} (.kids[0]) {1} == root`, "&*root.next.next.kids[0] == root"),
    (`root.grid[1]{2} - 1 == 0`, "root.grid[1][1] - 1 == 0"),
    (`root(.kids[-1].nothing){0} == null`, "root == null"),
  )
  expect comparisons_in(short) == comparisons_in(long)
}

test "a mistake in a repeat is located and explained" {
  (fact, mistake) = each(
    (`root.next{1 - 2} == null`, "11: a count can't be negative, but is -1"),
    (`root.key{2} == 1`, "6: `u8` has no field `key`"),
    (
      `root.next{root.key} == null`,
      "11: `root` is an object, and a field can only come first in its side of a comparison",
    ),
    (`root.next{2 == null`, "13: expected `}`"),
    (`root(.next) == null`, "13: expected `\{`"),
    (`root(.next == null`, "12: expected `)`"),
    (`root(){2} == null`, "6: expected a step to repeat"),
    (`root{2} == null`, "5: expected ==, !=, <, <=, > or >="),
    (`root.next{2}{2} == null`, "13: repeats don't nest"),
    (`root(.next{2}){2} == null`, "11: repeats don't nest"),
    (`root((.next){2}){0} == null`, "6: repeats don't nest"),
  )
  expect mistake_in(declarations + fact) == "3:{mistake}"
}
