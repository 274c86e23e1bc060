type Object = Int where 0 <= it < 7
type Offset = Int where 0 <= it < 2

// The plain version, which applies both rules to every pair until nothing changes.
fn plain_clusters(ties: Ties) -> List<Int> {
  var clusters = List.filled_by(ties.holders.size, i => i)
  loop {
    var tied = copy ties.equated
    for i, one in ties.holders {
      for j, other in ties.holders {
        (some(first), some(second)) = (one, other) else continue
        if first.offset == second.offset and clusters[first.object] == clusters[second.object] {
          tied.push((i, j))
        }
      }
    }

    (one, other) = tied.first_where(((i, j)) => clusters[i] != clusters[j]) else return clusters
    clusters =
      clusters.map(cluster => if cluster == clusters[one] { clusters[other] } else { cluster })
  }
}

test "the clusters are those of a plain version" (
  holders: [(Object, Offset)?; 7],
  equated: [(Object, Object)],
) {
  ties = Ties {
    holders: holders.map(drawn => drawn.map(((object, offset)) => Holder { object, offset })),
    equated: equated.first_items(3).map(((one, other)) => (Size(one), Size(other))),
  }

  found = clusters(ties)
  expected = plain_clusters(ties)
  for i in 0..7 {
    for j in 0..i {
      expect (found[i] == found[j]) == (expected[i] == expected[j])
    }
  }
}
