// Works out which objects the facts tie together, so that no memory that meets the facts could move
// one of them without the other. The solver has its own way to do that, which this checks.
//
// Two objects are tied if a fact equates an address in one with an address in the other. They're
// also tied if they were reached through the same pointer, in objects that are tied themselves.

// The pointer that led to an object: the object that it's in, and its offset in the image.
pub data Holder { object: Size, offset: Size }

// Objects are numbered in the order in which they were reached, and may be reached many times.
pub data Ties {
  holders: List<Holder?> = [],       // for each object, or none if it has a name
  equated: List<(Size, Size)> = [],  // pairs of objects
}

// How far each object is from where it is in the image, in some other memory.
pub spec data Shifts { of: List<Int> }

pub spec fn obeys(ties: Ties, shifts: Shifts) -> Bool {
  (every pair in ties.equated { shifts.of.get(pair.0) == shifts.of.get(pair.1) })
    and every i in 0..ties.holders.size {
      every j in 0..ties.holders.size {
        if ties.holders[i] is some(one)
            and ties.holders[j] is some(other)
            and one.offset == other.offset
            and shifts.of.get(one.object) == shifts.of.get(other.object) {
          shifts.of.get(i) == shifts.of.get(j)
        }
      }
    }
}

pub spec fn are_tied(ties: Ties, one: Int, other: Int) -> Bool {
  every shifts: Shifts {
    if obeys(ties, shifts) { shifts.of.get(one) == shifts.of.get(other) }
  }
}

// Returns a number for each object, which is the same for those that are tied.
pub fn clusters(ties: Ties) -> List<Size> {
  claim result.size == ties.holders.size
  claim every object, cluster in result { are_tied(ties, object, cluster) }

  count = ties.holders.size
  var forest = Forest {
    ties,
    parents: List.filled_by(count, i => Size(i)),
    sizes: List.filled(count, 1),
    targets: List.filled(count, Map()),
    pending: ties.equated,
  }

  forest.settle()
  for object, holder in ties.holders {
    if holder is some(pointer) {
      forest.add_target(forest.root(pointer.object), pointer.offset, object)
      forest.settle()
    }
  }

  List.filled_by(count, object => forest.root(object))
}

// Each cluster is a tree.
type Forest {
  ties: read Ties,
  parents: List<Size>,  // A root is its own parent.
  sizes: List<Size>,    // of each root's tree
  // for each root, where its cluster's pointers lead, by their offsets
  targets: List<Map<Size, Size>>,
  pending: List<(Size, Size)>,  // objects that are tied, but may not be in one tree yet
}
  claim every object, parent in @parents { are_tied(@ties, object, parent) }
  claim every pair in @pending { are_tied(@ties, pair.0, pair.1) }
  claim every root, held in @targets {
    every offset, target in held { leads_to(@ties, root, offset, target) }
  }

// Whether `target` was reached through the pointer at `offset`, in an object that's tied to `root`.
spec fn leads_to(ties: Ties, root: Int, offset: Int, target: Int) -> Bool {
  ties.holders.get(target) is some(some(holder))
    and holder.offset == offset
    and are_tied(ties, holder.object, root)
}

fn Forest.root(self, object: Size) -> Size {
  claim are_tied(@ties, object, result)

  var current = object
  while @parents[current] != current { current = @parents[current] }

  current
}

fn Forest.add_target(edit self, root: Size, offset: Size, target: Size) {
  proved require leads_to(@ties, root, offset, target)

  known = @targets[root].get_or_insert(offset, target)
  if known != target { @pending.push((known, target)) }
}

fn Forest.settle(edit self) {
  while @pending.pop() is some((one, other)) { @join(one, other) }
}

fn Forest.join(edit self, one: Size, other: Size) {
  proved require are_tied(@ties, one, other)

  var kept = @root(one), lost = @root(other)
  if kept == lost { return }
  if @sizes[kept] < @sizes[lost] { swap(edit kept, edit lost) }
  @sizes[kept] += @sizes[lost]
  @parents[lost] = kept
  for offset, target in replace(edit @targets[lost], Map()) { @add_target(kept, offset, target) }
}
