// What it means for an image to meet a description. Only claims use this. It reads the table of
// types and the bytes for itself, and shares no function with the code that it judges.
import ./description { Comparison, Description, FieldPath, Number, Pointer, Relation, Step }
import ./image { Image }
import ./integers { Integer, number_in }
import ./layouts { Layouts, Shape, TypeId }

// All that's promised of a finished image.
pub spec fn is_right(description: Description, image: Image) -> Bool {
  facts_hold(description, image)
    and all_are_placed(description, image)
    and unions_have_one_member(description, image)
    and overlaps_are_forced(description, image)
    and wastes_no_bytes(description, image)
}

pub spec fn facts_hold(description: Description, image: Image) -> Bool {
  every fact in description.facts {
    every comparison in fact.comparisons { holds(description, image, comparison) }
  }
}

// No path follows null, no pointer dangles, and nothing is misaligned.
pub spec fn all_are_placed(description: Description, image: Image) -> Bool {
  every route: Route {
    if is_used(description, image, route) { is_placed(description, image, route) }
  }
}

// Two paths that enter the same union, however they get there, name the same member.
pub spec fn unions_have_one_member(description: Description, image: Image) -> Bool {
  every one: Route, other: Route {
    if is_used(description, image, one)
        and is_used(description, image, other)
        and one is :after(first, :enter(first_member))
        and other is :after(second, :enter(second_member))
        and is_union_at(description, first)
        and type_at(description, first) == type_at(description, second)
        and address_at(description, image, first) == address_at(description, image, second) {
      first_member == second_member
    }
  }
}

// If two objects share a byte, one is wholly inside the other, and the facts put it there.
pub spec fn overlaps_are_forced(description: Description, image: Image) -> Bool {
  every one: Route, other: Route {
    if is_object(description, image, one) and is_object(description, image, other) {
      distance = address_at(description, image, other) - address_at(description, image, one)
      one_size = size_at(description, one)
      other_size = size_at(description, other)
      if -other_size < distance < one_size {
        (0 <= distance <= one_size - other_size or one_size - other_size <= distance <= 0)
          and is_forced(description, one, other, distance)
      }
    }
  }
}

// Whether two routes end this far apart in every image that meets the facts.
pub spec fn is_forced(description: Description, one: Route, other: Route, distance: Int) -> Bool {
  every rival: Image {
    if facts_hold(description, rival) {
      address_at(description, rival, other) - address_at(description, rival, one) == distance
    }
  }
}

pub spec fn wastes_no_bytes(description: Description, image: Image) -> Bool {
  every byte in 0..image.bytes.size {
    any route: Route {
      start = address_at(description, image, route) - image.base
      is_object(description, image, route) and start <= byte < start + size_at(description, route)
    }
  }
}

// Routes

// A way to reach an object or a part of one, from a named object.
pub spec type Route = named(object: Int) | after(Route, Step)

pub spec fn route_along(object: Int, steps: [Step]) -> Route {
  last = steps.last() else return :named(object)
  :after(route_along(object, steps[..steps.size - 1]), last)
}

pub spec fn route_of(path: FieldPath) -> Route { route_along(path.object, path.steps) }

// Whether `route` is `whole`, or a beginning of it.
pub spec fn begins(route: Route, whole: Route) -> Bool {
  route == whole or (whole is :after(earlier, _) and begins(route, earlier))
}

// Whether the tester can rely on what's at the end of a route. That's so for each named object,
// all that a fact's path passes through, and the target of a pointer that's compared and isn't
// null.
pub spec fn is_used(description: Description, image: Image, route: Route) -> Bool {
  (route is :named(object) and 0 <= object < description.objects.size)
    or any fact in description.facts {
      any comparison in fact.comparisons { comparison_uses(description, image, comparison, route) }
    }
}

// An object has a name, or is a pointer's target. Any other route ends at a part of one.
pub spec fn is_object(description: Description, image: Image, route: Route) -> Bool {
  is_used(description, image, route) and route is not :after(_, :enter(_))
}

pub spec fn comparison_uses(
  description: Description,
  image: Image,
  comparison: Comparison,
  route: Route,
) -> Bool {
  match comparison {
    :numbers(left, _, right) => number_uses(left, route) or number_uses(right, route)
    :same(left, right) | :different(left, right) => {
      pointer_uses(description, image, left, route)
        or pointer_uses(description, image, right, route)
    }
  }
}

pub spec fn number_uses(number: Number, route: Route) -> Bool {
  number.field is some(path) and begins(route, route_of(path))
}

pub spec fn pointer_uses(
  description: Description,
  image: Image,
  pointer: Pointer,
  route: Route,
) -> Bool {
  match pointer {
    :null => false
    :address_of(path) => begins(route, route_of(path))
    :stored_in(path) => {
      begins(route, route_of(path))
        or (route == :after(route_of(path), :follow) and address_at(description, image, route) != 0)
    }
  }
}

// Types

pub spec fn shape_of(layouts: Layouts, type_id: TypeId?) -> Shape? {
  layouts.shapes.get(Int(try type_id))
}

pub spec fn size_of(layouts: Layouts, type_id: TypeId?) -> Int {
  shape = shape_of(layouts, type_id) else return 0
  match shape {
    :integer(integer) => integer.size
    :pointer(_) => layouts.address_type.size
    :array(_, _, extent) => extent.size
    :record(record) => record.extent.size
    :undefined(_) => 0
  }
}

pub spec fn alignment_of(layouts: Layouts, type_id: TypeId?) -> Int {
  match shape_of(layouts, type_id) {
    some(:array(_, _, extent)) => extent.alignment
    some(:record(record)) => record.extent.alignment
    else => size_of(layouts, type_id)
  }
}

pub spec fn type_after(layouts: Layouts, type_id: TypeId?, step: Step) -> TypeId? {
  match (try shape_of(layouts, type_id), step) {
    (:pointer(target), :follow) => target
    (:array(element, _, _), :enter(_)) => element
    (:record(record), :enter(position)) => record.fields.entry_list().get(position)?.value.type_id
    else => none
  }
}

pub spec fn part_offset(layouts: Layouts, type_id: TypeId?, position: Int) -> Int {
  match shape_of(layouts, type_id) {
    some(:array(element, _, _)) => position * size_of(layouts, element)
    some(:record(record)) => record.fields.entry_list().get(position)?.value.offset else 0
    else => 0
  }
}

pub spec fn type_at(description: Description, route: Route) -> TypeId? {
  match route {
    :named(object) => description.objects.entry_list().get(object)?.value
    :after(earlier, step) => type_after(description.layouts, type_at(description, earlier), step)
  }
}

pub spec fn size_at(description: Description, route: Route) -> Int {
  size_of(description.layouts, type_at(description, route))
}

pub spec fn is_union_at(description: Description, route: Route) -> Bool {
  shape_of(description.layouts, type_at(description, route)) is some(:record(record))
    and record.kind is :union
}

// Bytes

// What's outside the image reads as 0, but `all_are_placed` says that no fact reads there.
pub spec fn integer_at(image: Image, address: Int, integer: Integer) -> Int {
  offset = address - image.base
  if offset < 0 or offset + integer.size > image.bytes.size { return 0 }
  number_in(image.bytes[offset..offset + integer.size], image.order, integer.lowest < 0)
}

pub spec fn address_at(description: Description, image: Image, route: Route) -> Int {
  match route {
    :named(object) => image.base + (image.named_offsets.get(object) else 0)
    :after(earlier, :follow) => {
      integer_at(image, address_at(description, image, earlier), description.layouts.address_type)
    }
    :after(earlier, :enter(position)) => {
      offset = part_offset(description.layouts, type_at(description, earlier), position)
      address_at(description, image, earlier) + offset
    }
  }
}

// Whether a route ends at something that's aligned and wholly inside the image.
pub spec fn is_placed(description: Description, image: Image, route: Route) -> Bool {
  address = address_at(description, image, route)
  size = size_at(description, route)
  alignment = alignment_of(description.layouts, type_at(description, route))
  size > 0
    and image.base <= address
    and address + size <= image.base + image.bytes.size
    and alignment > 0
    and address % alignment == 0
}

// Facts

pub spec fn holds(description: Description, image: Image, comparison: Comparison) -> Bool {
  match comparison {
    :numbers(left, relation, right) => {
      number_value(description, image, left) is some(first)
        and number_value(description, image, right) is some(second)
        and are_related(first, relation, second)
    }
    :same(left, right) => {
      pointer_value(description, image, left) == pointer_value(description, image, right)
    }
    :different(left, right) => {
      pointer_value(description, image, left) != pointer_value(description, image, right)
    }
  }
}

spec fn are_related(left: Int, relation: Relation, right: Int) -> Bool {
  if left < right {
    relation is :below | :at_most | :unequal
  } else if left > right {
    relation is :above | :at_least | :unequal
  } else {
    relation is :equal | :at_most | :at_least
  }
}

pub spec fn number_value(description: Description, image: Image, number: Number) -> Int? {
  path = number.field else return number.constant
  route = route_of(path)
  :integer(integer) =
    try shape_of(description.layouts, type_at(description, route)) else return none
  integer_at(image, address_at(description, image, route), integer) + number.constant
}

pub spec fn pointer_value(description: Description, image: Image, pointer: Pointer) -> Int {
  route = pointer_route(pointer) else return 0
  address_at(description, image, route)
}

pub spec fn pointer_route(pointer: Pointer) -> Route? {
  match pointer {
    :null => none
    :address_of(path) => route_of(path)
    :stored_in(path) => Route.after(route_of(path), :follow)
  }
}
