type Object = Int where 0 <= it < 7
type Offset = Int where 0 <= it < 2

// The plain version, which applies both rules to every pair until nothing changes.
fn plain_groups(links: Links) -> List<Int> {
  var groups = List.filled_by(links.holders.size, i => i)
  loop {
    var tied = copy links.equated
    for i, one in links.holders {
      for j, other in links.holders {
        (some(first), some(second)) = (one, other) else continue
        if first.offset == second.offset and groups[first.object] == groups[second.object] {
          tied.push((i, j))
        }
      }
    }

    (one, other) = tied.first_where(((i, j)) => groups[i] != groups[j]) else return groups
    groups = groups.map(group => if group == groups[one] { groups[other] } else { group })
  }
}

test "the groups are those of a plain version" (
  holders: [(Object, Offset)?; 7],
  equated: [(Object, Object)],
) {
  links = Links {
    holders: holders.map(drawn => drawn.map(((object, offset)) => Holder { object, offset })),
    equated: equated.first_items(3).map(((one, other)) => (Size(one), Size(other))),
  }

  found = groups(links)
  expected = plain_groups(links)
  for i in 0..7 {
    for j in 0..i {
      expect (found[i] == found[j]) == (expected[i] == expected[j])
    }
  }
}
