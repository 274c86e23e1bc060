import ./build
import ./helpers { describe_plan }
import ./plans { Plan }
import ./worlds

// The facts start on line 8.
fn report_for(facts: [Text]) -> Text {
  description = describe_plan(plans.by_hand(), facts)
  isolate(description).report(description)
}

test "only the facts that matter are shown, with the merge that joins them" {
  facts: List<Text> = [
    "a.id > 5", "count == 1", "a.parent == &b", "b.id < 200", "b.id < 3", "a.parent == &a",
  ]
  expect report_for(facts) == """
    conflict: no numbers that fit the fields' types can meet these facts
      in:8: a.id > 5
      in:10: a.parent == &b
      in:12: b.id < 3
      in:13: a.parent == &a
    """
}

test "two members of a union are named, even if their bytes could agree" {
  expect report_for(["a.slot.level == 0", "a.id == 1", "a.slot.link.next == null"]) == """
    conflict: one union would have to hold both Slot.level and Slot.link
      in:8: a.slot.level == 0
      in:10: a.slot.link.next == null
    """
}

test "one fact can be a conflict by itself" {
  (fact, reason) = each(
    ("a.id == 256", "no numbers that fit the fields' types can meet these facts"),
    ("&a == null", "a pointer would have to be null and also point to an object"),
    ("&a != &a", "two pointers would have to be equal and also differ"),
    ("&a.links[0] == &b.links[1]", "one object would have to be both [2]Link[0] and [2]Link[1]"),
  )
  expect report_for(["count == 1", fact]) == "conflict: {reason}\n  in:9: {fact}"
}

fn can_build(plan: Plan, facts: [Text]) -> Bool {
  _ = build.build(describe_plan(plan, facts), 8, :little) catch Clash(_) { return false }
  true
}

// Each build that succeeds has been checked against its bytes.
test "facts from two memories are built, or shown with none to spare" {
  first_seed = each(0, 400, 800)
  var conflict_count = 0
  for seed in first_seed..first_seed + 400 {
    plan = plans.for_seed(seed)
    var one = worlds.World(plan, 2 * seed), other = worlds.World(plan, 2 * seed + 1)
    facts = worlds.texts(List.filled_by(2 + seed % 40, i => if i % 2 == 0 {
      one.true_fact()
    } else {
      other.true_fact()
    }))

    if can_build(plan, facts) { continue }

    conflict_count += 1
    shown = isolate(describe_plan(plan, facts)).facts.map(i => facts[i])
    expect not can_build(plan, shown)
    for i in 0..shown.size { expect can_build(plan, shown[..i] + shown[i + 1..]) }
  }

  expect 100 < conflict_count < 350
}
