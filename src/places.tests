import ./helpers { describe }

const declarations = """
  struct Link \{ next: *Link }
  union Slot \{ link: Link, spare: Link, number: u8 }
  struct Task \{ run: Link, wait: Link, slot: Slot }
  let a: Task
  let b: Task
  let p: *Link
  let q: *Link

  """

// Applies the facts in their order, and returns the types of the records that need their own bytes.
fn records_for(facts: Str) -> Text {
  description = describe(declarations + facts)
  layouts = description.layouts
  var places = Places.new(description)
  for comparison in description.facts.flat_map(fact => fact.comparisons) {
    (:same(one, other) | :different(one, other)) = comparison else continue
    left = places.pointee(layouts, one)
    right = places.pointee(layouts, other)
    if comparison is :same(_, _) {
      places.make_same(layouts, left, right)
    } else {
      places.make_different(left, right)
    }
  }

  names = places.objects().map(id => layouts.name(places.get(id).type_id))
  names.filter(name => name != "*Link").join(" ")
}

test "an object is made only where a path or a difference needs one" {
  expect records_for("p == q") == "Task Task"
  expect records_for("p.next.next == null") == "Task Task Link Link"
  expect records_for("p != q") == "Task Task Link"
  expect records_for("p == null\np != q") == "Task Task Link"
  expect records_for("p != &a.run") == "Task Task"
}

test "merging two objects merges all that they point to" {
  expect records_for("p.next.next != null\nq.next.next != null\np == q")
    == "Task Task Link Link Link"
  expect records_for("p.next.next != null\np.next == p") == "Task Task Link"
}

test "an object that's placed inside another has no bytes of its own" {
  expect records_for("p.next == null\np == &a.wait") == "Task Task"
}

test "objects that have the same member at one address are the same" {
  expect records_for("&a.wait == p == &b.wait") == "Task"
  expect records_for("&a.wait == p == &b.wait\n&a.run != &b.run") fails Clash.same_and_different
}

test "one object can't be two different members" {
  expect records_for("&a.run == p == &b.wait") fails Clash.two_containers(_, _)
  expect records_for("&a.run == &a.slot.link") fails Clash.two_containers(_, _)
}

test "a union has one member, however it's reached" {
  facts = each(
    "a.slot.link.next == a.slot.spare.next",
    "a.slot.link.next == b.slot.spare.next\n&a == &b",
    "&a.slot.link == &b.slot.spare",
  )
  expect records_for(facts) fails Clash.union_members(_, _)
}

test "null isn't an object, and doesn't differ from null" {
  expect records_for("p == null\np.next == null") fails Clash.null_and_object
  expect records_for("q.next == p == null\np == q") fails Clash.null_and_object
  expect records_for("&a == null") fails Clash.null_and_object
  expect records_for("p == null\nq == null\np != q") fails Clash.same_and_different
  expect records_for("null != null") fails Clash.same_and_different
}
