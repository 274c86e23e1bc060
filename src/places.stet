// The objects that the facts need, before they have addresses. A place is an object, or a field or
// an element of one. Places are made when a path first reaches them, and merged when they turn out
// to have the same address.
//
// Only places of one type are ever merged, and no type holds itself. So a place is directly inside
// at most one other, and a merge never has a choice to make: if it fails, the facts conflict.
import ./description { Description, FieldPath, Pointer }
import ./layouts { Layouts, TypeId }

pub type PlaceId = index of Places.all

// A pointer's target stays undecided until a fact needs it to exist, or to be null.
pub type Presence = undecided | absent | present

// A field or an element of a type.
pub data Member { owner: TypeId, position: Size }

// Why some facts can't all hold.
pub type Clash =
  | union_members(Member, Member)
  | two_containers(Member, Member)
  | null_and_object
  | same_and_different
  | no_values

pub data Container { place: PlaceId, position: Size }

pub data Place {
  type_id: TypeId,
  presence: Presence,
  container: Container? = none,
  parts: Map<Size, PlaceId> = Map(),  // just those that a path has entered
  target: PlaceId? = none,            // what it points to, if it's a pointer that a fact reads
}

// Merged places form a tree, whose root holds all that's known about them.
type Slot { place: Place, merged_into: PlaceId? = none, tree_size: Size = 1 }

pub type Places { all: List<Slot> }

// The named objects come first, in their order.
pub fn Places.new(description: Description) -> Places {
  types = description.objects.values()
  Places { all: types.map(type_id => Slot { place: Place { type_id, presence: :present } }) }
}

pub fn Places.count(self) -> Size { @all.size }

pub fn Places.named(self, object: Size) -> PlaceId { @root(PlaceId.at(@all, object)) }

// Returns the one id that stands for a place and all that it has been merged with.
pub fn Places.root(self, id: PlaceId) -> PlaceId {
  var current = id
  while @all[current].merged_into is some(next) { current = next }
  current
}

pub fn Places.get(self, id: PlaceId) -> read Place { @all[@root(id)].place }

// Returns what a place points to, unless it's null or isn't a pointer.
pub fn Places.present_target(self, id: PlaceId) -> PlaceId? {
  target = @root(try @get(id).target)
  if @get(target).presence is :present { target } else { none }
}

// Returns the places that exist and aren't inside another, which each need bytes of their own. They
// come in the order in which they were first mentioned.
pub fn Places.objects(self) -> List<PlaceId> {
  var objects = Set<PlaceId>()
  for id: PlaceId, _ in @all {
    place = @get(id)
    if place.presence is :present and place.container is none { objects.add(@root(id)) }
  }

  objects.into_list()
}

fn Places.add(edit self, take place: Place) -> PlaceId {
  @all.push(Slot { place })
  PlaceId.at(@all, @all.size - 1)
}

// Returns the place at the end of a path, and makes any that are missing on the way.
pub fn Places.reach(edit self, layouts: Layouts, path: FieldPath) -> PlaceId {
  var current = @named(path.object)
  for step in path.steps {
    match step {
      :enter(position) => current = @part_of(layouts, current, position)
      :follow => {
        current = @target_of(layouts, current)
        @decide(current, :present)
      }
    }
  }

  current
}

fn Places.part_of(edit self, layouts: Layouts, whole: PlaceId, position: Size) -> PlaceId {
  if @all[whole].place.parts.get(position) is some(known) { return @root(known) }

  type_id = layouts.part(@all[whole].place.type_id, position).type_id
  container = Container { place: whole, position }
  added = @add(Place { type_id, presence: :present, container })
  @all[whole].place.parts[position] = added
  check_union(layouts, @all[whole].place)
  added
}

fn Places.target_of(edit self, layouts: Layouts, pointer: PlaceId) -> PlaceId {
  if @all[pointer].place.target is some(known) { return @root(known) }

  :pointer(type_id) =
    layouts.shape(@all[pointer].place.type_id) else panic("the parser checked that it's a pointer")
  added = @add(Place { type_id, presence: :undecided })
  @all[pointer].place.target = added
  added
}

fn Places.decide(edit self, id: PlaceId, presence: Presence) {
  root = @root(id)
  edit known = @all[root].place.presence
  if known is :undecided {
    known = presence
  } else if presence is not :undecided and presence != known {
    fail Clash.null_and_object
  }
}

fn check_union(layouts: Layouts, place: Place) {
  if place.parts.size > 1 and layouts.is_union(place.type_id) {
    members = place.parts.keys().sorted().map(position => Member { owner: place.type_id, position })
    fail Clash.union_members(members[0], members[1])
  }
}

// Returns the place that a pointer leads to, or none for the constant `null`.
pub fn Places.pointee(edit self, layouts: Layouts, pointer: Pointer) -> PlaceId? {
  match pointer {
    :null => none
    :address_of(path) => @reach(layouts, path)
    :stored_in(path) => {
      holder = @reach(layouts, path)
      @target_of(layouts, holder)
    }
  }
}

pub fn Places.make_same(edit self, layouts: Layouts, left: PlaceId?, right: PlaceId?) {
  if left is some(one) and right is some(other) {
    var pending: List<(PlaceId, PlaceId)> = [(one, other)]
    while pending.pop() is some((first, second)) { @merge(layouts, first, second, edit pending) }
  } else if (left else right) is some(only) {
    @decide(only, :absent)
  }
}

// Merges two places, and adds the pairs that have to be merged as a result to `pending`.
fn Places.merge(
  edit self,
  layouts: Layouts,
  first: PlaceId,
  second: PlaceId,
  edit pending: List<(PlaceId, PlaceId)>,
) {
  var kept = @root(first), lost = @root(second)
  if kept == lost { return }
  if @all[kept].tree_size < @all[lost].tree_size { swap(edit kept, edit lost) }
  @all[kept].tree_size += @all[lost].tree_size
  @all[lost].merged_into = kept

  var parts = replace(edit @all[lost].place.parts, Map())
  Place { presence, container, target, .. } = @all[lost].place
  @decide(kept, presence)

  if @all[kept].place.container is some(one) and container is some(other) {
    @check_containers(layouts, one, other)
    pending.push((one.place, other.place))
  }

  edit place = @all[kept].place
  if place.target is some(one) and target is some(other) { pending.push((one, other)) }
  place.container = place.container else container
  place.target = place.target else target

  if place.parts.size < parts.size { swap(edit place.parts, edit parts) }
  for position, part in parts {
    pending.push((place.parts.get_or_insert(position, part), part))
  }

  check_union(layouts, place)
}

// One place can be inside two others only if it's the same member of both, so that they can merge.
fn Places.check_containers(self, layouts: Layouts, one: Container, other: Container) {
  first = Member { owner: @get(one.place).type_id, position: one.position }
  second = Member { owner: @get(other.place).type_id, position: other.position }
  if first == second { return }
  if first.owner == second.owner and layouts.is_union(first.owner) {
    fail Clash.union_members(first, second)
  }

  fail Clash.two_containers(first, second)
}

// Call this after the last merge, which could otherwise undo it. It makes an object only if both
// pointers would be null without one.
pub fn Places.make_different(edit self, left: PlaceId?, right: PlaceId?) {
  if left.map(id => @root(id)) == right.map(id => @root(id)) { fail Clash.same_and_different }

  sides = [left, right].filter_map(side => side)
  if sides.any(id => @get(id).presence is :present) { return }
  chosen =
    sides.first_where(id => @get(id).presence is :undecided) else fail Clash.same_and_different
  @decide(chosen, :present)
}
