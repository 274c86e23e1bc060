type Small = Int where 0 <= it < 4
type Cluster = Int where 0 <= it < 2

test "a fault is found just when comparing every pair and every byte finds one" (
  drawn: [(Small, Small, Cluster)],
) {
  spans = drawn.first_items(5)
    .map(((start, extra, cluster)) => { Span { start, end: start + 1 + extra, cluster } })

  bytes_of = spans.map(span => Set.of(List.filled_by(span.end - span.start, i => span.start + i)))
  var has_overlap = false, used = Set<Int>()
  for i, one in bytes_of {
    used.add_all(one)
    for j, other in bytes_of {
      is_nested = one.has_all(other) or other.has_all(one)
      if one.has_any(other) and not (is_nested and spans[i].cluster == spans[j].cluster) {
        has_overlap = true
      }
    }
  }

  byte_count = spans.map(span => span.end).max() else 0
  match first_fault(spans, byte_count) {
    none => expect not has_overlap and used.size == byte_count
    some(:overlap) => expect has_overlap
    some(:unused_byte) => expect used.size < byte_count
  }

  expect first_fault(spans, byte_count + 1) is not none
}

test "two spans can't straddle each other, even inside a third" {
  whole = Span { start: 0, end: 4, cluster: 0 }
  expect first_fault([Span { ..whole, start: 2 }, whole, Span { ..whole, end: 2 }], 4) is none
  expect first_fault([Span { ..whole, start: 1 }, whole, Span { ..whole, end: 2 }], 4) == :overlap
}
