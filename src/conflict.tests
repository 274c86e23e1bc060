import ./build
import ./drawings { Drawing }
import ./helpers { describe, describe_drawing, describe_plan, distinct_ids, ids_above_base }
import ./judge
import ./plans

// The facts start on line 8.
fn report_for(facts: [Text]) -> Text {
  description = describe_plan(plans.by_hand(), facts)
  isolate(description).report(description)
}

test "only the facts that matter are shown, with the merge that joins them" {
  facts: List<Text> = [
    "a.id > 5", "count == 1", "a.parent == &b", "b.id < 200", "b.id < 3", "a.parent == &a",
  ]
  expect report_for(facts) == """
    conflict: no numbers that fit the fields' types can meet these facts
      in:8: a.id > 5
      in:10: a.parent == &b
      in:12: b.id < 3
      in:13: a.parent == &a
    """
}

test "two members of a union are named, even if their bytes could agree" {
  expect report_for(["a.slot.level == 0", "a.id == 1", "a.slot.link.next == null"]) == """
    conflict: one union would have to hold both Slot.level and Slot.link
      in:8: a.slot.level == 0
      in:10: a.slot.link.next == null
    """
}

test "one fact can be a conflict by itself" {
  (fact, reason) = each(
    ("a.id == 256", "no numbers that fit the fields' types can meet these facts"),
    ("&a == null", "a pointer would have to be null and also point to an object"),
    ("&a != &a", "two pointers would have to be equal and also differ"),
    ("&a.links[0] == &b.links[1]", "one object would have to be both [2]Link[0] and [2]Link[1]"),
  )
  expect report_for(["count == 1", fact]) == "conflict: {reason}\n  in:9: {fact}"
}

fn can_build(drawing: Drawing) -> Bool {
  _ = build.build(describe_drawing(drawing), 8, :little) catch Clash(_) { return false }
  true
}

fn can_hold(drawing: Drawing) -> Bool { judge.verdict(drawing.plan, drawing.facts) is :possible }

// The judge has to find that the facts shown can't hold, and for the reason that's given.
fn expect_real(conflict: Conflict, drawing: Drawing) {
  expect judge.verdict(drawing.plan, drawing.only(conflict.facts).facts)
    == if conflict.clash is :no_values { :no_such_numbers } else { :no_such_objects }
}

// Returns the facts' conflict, if they have one, after comparing it with the judge's verdicts.
fn judged_conflict(drawing: Drawing) -> Conflict? {
  is_possible = can_hold(drawing)
  expect can_build(drawing) == is_possible
  if is_possible { return none }

  conflict = isolate(describe_drawing(drawing))
  expect conflict.is_minimal and not can_build(drawing.only(conflict.facts))
  expect_real(conflict, drawing)
  for left_out in conflict.facts {
    rest = drawing.only(conflict.facts.filter(position => position != left_out))
    expect can_hold(rest) and can_build(rest)
  }

  conflict
}

test "facts from two memories are built, or shown with none to spare" {
  first_seed = each(0, 400, 800)
  var conflict_count = 0
  for seed in first_seed..first_seed + 400 {
    if judged_conflict(drawings.from_two_memories(seed)) is not none { conflict_count += 1 }
  }

  expect 100 < conflict_count < 350
}

// Two memories mostly disagree at once, about a union. This takes longer arguments.
test "one false fact among true ones is built, or shown with none to spare" {
  var conflicts = List<Conflict>()
  for seed in 0..1200 {
    if judged_conflict(drawings.one_false_fact(seed)) is some(found) { conflicts.push(found) }
  }

  // The draws reach each kind of conflict, and some need several facts.
  expect 600 < conflicts.size < 1100 and conflicts.count(found => found.facts.size >= 3) > 50
  clashes = conflicts.map(found => found.clash)
  expect clashes.has(:no_values)
    and clashes.has(:null_and_object)
    and clashes.has(:same_and_different)
  expect clashes.any(clash => clash is :two_containers(_, _))
  expect clashes.any(clash => clash is :union_members(_, _))
}

test "wherever it's cut short, the facts shown conflict, and are all needed unless it says not" {
  var cut_short_count = 0, part_way_count = 0
  for seed in 0..300 {
    drawing = drawings.one_false_fact(seed)
    minimal = judged_conflict(drawing) else continue
    description = describe_drawing(drawing)
    for power in 0..18 {
      conflict = isolate_within(description, Budget.new(0, total_limit: (1 << power) - 1))
      expect_real(conflict, drawing)
      if conflict.is_minimal {
        expect conflict == minimal
      } else {
        cut_short_count += 1
        if conflict.facts.size < drawing.facts.size { part_way_count += 1 }
      }
    }
  }

  expect cut_short_count > 1000 and part_way_count > 200
}

test "a conflict that's cut short says so in its last line" {
  description = describe("let a: u8\na < 3\na != 1\na > 5")
  expect isolate_within(description, Budget.new(0, total_limit: 0)).report(description) == """
    conflict: no numbers that fit the fields' types can meet these facts
      in:2: a < 3
      in:3: a != 1
      in:4: a > 5
    fixture: some of these facts may not be needed (--no-limit finds out)
    """
}

// The first 28 facts conflict by themselves, but only a search shows that.
test "a fact is kept if a search can't tell whether it's needed" {
  description = describe(ids_above_base(7, 6) + "base < 100")
  expect isolate(description, none)
    == Conflict { facts: description.all_facts()[..28], clash: :no_values, is_minimal: true }
  expect isolate_within(description, Budget.new(0))
    == Conflict { facts: description.all_facts(), clash: :no_values, is_minimal: false }
}

test "a plain conflict is still isolated beside facts that are too hard to search" {
  hard = ids_above_base(11, 10)
  description = describe(each("let a: u8\n{hard}a < 3\na > 5", "let a: u8\na < 3\n{hard}a > 5"))
  conflict = isolate(description, 100_000_000)
  expect conflict.is_minimal
    and conflict.facts.map(i => description.facts[i].text) == ["a < 3", "a > 5"]
}

test "a conflict that needs every fact is cut short, unless the limit is lifted" {
  description = describe(distinct_ids(20) + List.filled_by(20, i => "id[{i}] < 19\n").join(""))
  whole = Conflict { facts: description.all_facts(), clash: :no_values, is_minimal: true }
  expect isolate(description, none) == whole
  expect isolate(description, 0) == Conflict { ..whole, is_minimal: false }
}

test "a few facts are found among many, even if the limit allows nothing" {
  chain = List.filled_by(5000, i => "x[{i}] < x[{i + 1}]\n").join("")
  conflict = isolate(describe("let x: [5001]u16\n{chain}x[3003] < x[3000]"), 0)
  expect conflict.is_minimal and conflict.facts == [3000, 3001, 3002, 5000]
}

test "a conflict shows just those of a line's facts that it needs, in order, with their values" {
  expect report_for(["for i in 0..9, j in 1..2: count != 2 * i + j  # note", "4 <= count <= 5"])
    == """
      conflict: no numbers that fit the fields' types can meet these facts
        in:8: for i in 0..9, j in 1..2: count != 2 * i + j (i = 1, j = 2)
        in:8: for i in 0..9, j in 1..2: count != 2 * i + j (i = 2, j = 1)
        in:9: 4 <= count <= 5
      """
}

test "leaving facts out stops at its limit, even in the middle of an attempt" {
  description = describe("""
    const N = 2000
    struct Block \{ start: u32, end: u32 }
    let b: [N]Block
    for i in 1..N - 1: b[i - 1].end <= b[i].start
    for i in 0..N - 1: b[i].end == b[i].start + 16
    let p: *Block
    p == &b[0]
    p == null
    """)
  var isolation = Isolation { description, budget: Budget.new(none, total_limit: 1_000_000) }
  _ = isolation.needed_among([], description.all_facts())
  expect not isolation.is_sure
  expect isolation.budget.spent <= 1_000_000
}
