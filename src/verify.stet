// Checks facts against finished bytes, by walking them as the code under test would. It takes
// nothing from the solver but the offsets of the named objects.
import ./census { Census, Object, ends_in, lists }
import ./description { Comparison, Description, FieldPath, Number, Pointer }
import ./image { Image }
import ./layouts { TypeId }
import ./meaning { Route, address_at, begins, is_union_at, route_of, type_at }
import ./spans { Fault }
import ./ties { Holder }

pub type Flaw =
  | untrue
  | outside_image  // an object isn't wholly in the image, or a path follows null
  | misaligned
  | second_member  // a path enters a union by a different member than an earlier one did
  | sharing(Fault)

// Returns how the image is wrong, and the position of the first fact that shows it, if one does.
pub fn first_flaw(description: Description, image: Image) -> (Size?, Flaw)? {
  claim if result is none { meaning.is_right(description, image) }

  objects = walk(description, image) catch Finding { fact, flaw } { return (fact, flaw) }
  (none, :sharing(try objects.first_fault()))
}

type Finding { fact: Size?, flaw: Flaw }

// Checks each name and each fact, and returns the objects that they lead to.
fn walk(description: Description, image: Image) -> Census {
  claim if succeeds {
    meaning.facts_hold(description, image)
      and meaning.all_are_placed(description, image)
      and meaning.unions_have_one_member(description, image)
  }

  claim if succeeds {
    identical(result.description, description)
      and identical(result.image, image)
      and (every object in result.objects { meaning.is_object(description, image, object.route) })
      and every route: Route {
        if meaning.is_object(description, image, route) {
          lists(description, result.objects, route)
        }
      }
  }

  var walker = Walker { description, image, census: Census.new(description, image) }
  for object in 0..description.objects.size {
    invariant every route: Route {
      walker.seen.has(route) == (route is :named(i) and 0 <= i < object)
    }

    _ = walker.start_at(object) catch flaw { fail Finding { fact: none, flaw } }
  }

  for position, fact in description.facts {
    invariant every route: Route {
      walker.seen.has(route)
        == ((route is :named(i) and 0 <= i < description.objects.size)
          or any done in description.facts[..position] {
            any comparison in done.comparisons {
              meaning.comparison_uses(description, image, comparison, route)
            }
          })
    }

    invariant every done in description.facts[..position] {
      every comparison in done.comparisons { meaning.holds(description, image, comparison) }
    }

    walker.check_all(fact.comparisons) catch flaw { fail Finding { fact: position, flaw } }
  }

  walker.census
}

type Location { offset: Size, type_id: TypeId }

// How far a walk has come. `object` is the one that it's in, by its number in the census.
type Stop { location: Location, object: Size, route: ProofOnly<Route> }

type Walker {
  description: read Description,
  image: read Image,
  census: Census,
  union_members: Map<Location, Size> = Map(),
  seen: ProofOnly<SpecSet<Route>> = proof_only(SpecSet<Route>()),
}
  claim every route: Route {
    if @seen.has(route) { meaning.is_placed(@description, @image, route) }
  }
  claim every route: Route {
    if @seen.has(route) { has_its_member(@description, @image, @union_members, route) }
  }
  claim identical(@census.description, @description), identical(@census.image, @image)
  claim every route: Route {
    if @seen.has(route) and route is :after(_, :follow) {
      lists(@description, @census.objects, route)
    }
  }
  claim every object in @census.objects {
    match object.route {
      :named(i) => 0 <= i < @description.objects.size
      :after(_, step) => step is :follow and @seen.has(object.route)
    }
  }

// If a route ends at a member of a union, that's the one that was noted for the union.
spec fn has_its_member(
  description: Description,
  image: Image,
  members: Map<Location, Size>,
  route: Route,
) -> Bool {
  :after(whole, :enter(member)) = route else return true
  not is_union_at(description, whole)
    or (location_of(description, image, whole) is some(key) and members.get(key) == member)
}

spec fn location_of(description: Description, image: Image, route: Route) -> Location? {
  offset = address_at(description, image, route) - image.base
  type_id = try type_at(description, route)
  if 0 <= offset <= 1 << 56 { Location { offset, type_id } } else { none }
}

spec fn Walker.has_reached(self, stop: Stop) -> Bool {
  @image.base + stop.location.offset == address_at(@description, @image, stop.route)
    and stop.location.type_id == type_at(@description, stop.route)
    and ends_in(@description, @image, @census.objects, stop.object, stop.route)
}

spec fn is_stated(description: Description, comparison: Comparison) -> Bool {
  any fact in description.facts { fact.comparisons.has(comparison) }
}

fn Walker.check_all(edit self, comparisons: [Comparison]) {
  proved require every comparison in comparisons { is_stated(@description, comparison) }
  claim if succeeds {
    every comparison in comparisons { meaning.holds(@description, @image, comparison) }
  }

  claim if succeeds {
    every route: Route {
      @seen.has(route)
        == ((old @seen).has(route) or any comparison in comparisons {
          meaning.comparison_uses(@description, @image, comparison, route)
        })
    }
  }

  for comparison in comparisons {
    if not @evaluate(comparison) { fail Flaw.untrue }
  }
}

fn Walker.evaluate(edit self, comparison: Comparison) -> Bool {
  proved require is_stated(@description, comparison)
  claim if succeeds { result == meaning.holds(@description, @image, comparison) }
  claim if succeeds {
    every route: Route {
      @seen.has(route)
        == ((old @seen).has(route)
          or meaning.comparison_uses(@description, @image, comparison, route))
    }
  }

  match comparison {
    :numbers(left, relation, right) => relation.holds(@number(left), @number(right))
    :different(left, right) => offset_of(@pointee(left)) != offset_of(@pointee(right))
    :same(left, right) => {
      first = @pointee(left)
      second = @pointee(right)
      if offset_of(first) != offset_of(second) { return false }
      if first is some(one) and second is some(other) {
        @census.equate(one.object, other.object, proof_only((one.route, other.route)))
      }

      true
    }
  }
}

fn offset_of(pointee: Stop?) -> Size? { pointee?.location.offset }

fn Walker.number(edit self, number: Number) -> i128 {
  claim if succeeds {
    meaning.number_value(@description, @image, number) is some(value) and result == value
  }

  claim if succeeds {
    every route: Route {
      @seen.has(route) == ((old @seen).has(route) or meaning.number_uses(number, route))
    }
  }

  path = number.field else return number.constant
  Location { offset, type_id } = @locate(path).location
  :integer(integer) =
    @description.layouts.shape(type_id) else panic("the parser checked that it's a number")
  integer.load(@image.bytes, offset, @image.order) + number.constant
}

// Returns none if the pointer is null.
fn Walker.pointee(edit self, pointer: Pointer) -> Stop? {
  claim (old @census.objects).is_prefix_of(@census.objects)
  claim if succeeds {
    if result is some(stop) {
      stop.route == meaning.pointer_route(pointer) and @has_reached(stop)
    } else {
      meaning.pointer_value(@description, @image, pointer) == 0
    }
  }

  claim if succeeds {
    every route: Route {
      @seen.has(route)
        == ((old @seen).has(route) or meaning.pointer_uses(@description, @image, pointer, route))
    }
  }

  match pointer {
    :null => none
    :address_of(path) => @locate(path)
    :stored_in(path) => {
      holder = @locate(path)
      @follow(holder)
    }
  }
}

fn Walker.locate(edit self, path: FieldPath) -> Stop {
  claim (old @census.objects).is_prefix_of(@census.objects)
  claim if succeeds { result.route == route_of(path) and @has_reached(result) }

  claim if succeeds {
    every route: Route {
      @seen.has(route) == ((old @seen).has(route) or begins(route, route_of(path)))
    }
  }

  var stop = @start_at(path.object)
  for step in path.steps {
    invariant every route: Route {
      @seen.has(route) == ((old @seen).has(route) or begins(route, stop.route))
    }

    stop = match step {
      :follow => @follow(stop) else fail Flaw.outside_image
      :enter(position) => @enter(stop, position)
    }
  }

  stop
}

fn Walker.start_at(edit self, object: Size) -> Stop {
  claim if succeeds { result.route == :named(object) and @has_reached(result) }

  claim if succeeds { @seen == (old @seen).with_key(result.route) }

  address = @image.address(@image.named_offsets[object])
  location = @location_at(address, @description.objects.value_at(object))
  @seen = proof_only(@seen.with_key(:named(object)))
  Stop { location, object, route: proof_only(:named(object)) }
}

// Returns none if the pointer is null.
fn Walker.follow(edit self, from: Stop) -> Stop? {
  proved require @has_reached(from)
  spec route = Route.after(from.route, :follow)
  claim (old @census.objects).is_prefix_of(@census.objects)
  claim if succeeds {
    if result is some(stop) {
      stop.route == route and @has_reached(stop) and @seen == (old @seen).with_key(route)
    } else {
      address_at(@description, @image, route) == 0 and @seen == old @seen
    }
  }

  layouts = @description.layouts
  :pointer(target) =
    layouts.shape(from.location.type_id) else panic("the parser checked that it's a pointer")
  address = layouts.address_type.load(@image.bytes, from.location.offset, @image.order)
  if address == 0 { return none }

  location = @location_at(address, target)
  object = @census.add_target(
    Holder { object: from.object, offset: from.location.offset },
    Object { offset: location.offset, size: layouts.extent(target).size, route: proof_only(route) },
  )

  @seen = proof_only(@seen.with_key(route))
  Stop { location, object, route: proof_only(route) }
}

fn Walker.enter(edit self, from: Stop, position: Size) -> Stop {
  proved require @has_reached(from)
  spec route = Route.after(from.route, :enter(position))
  claim if succeeds { result.route == route and @has_reached(result) }

  claim if succeeds { @seen == (old @seen).with_key(route) }

  whole = from.location
  if @description.layouts.is_union(whole.type_id) {
    if @union_members.get_or_insert(whole, position) != position { fail Flaw.second_member }
  }

  part = @description.layouts.part(whole.type_id, position)
  location = @location_at(@image.address(whole.offset) + part.offset, part.type_id)
  @seen = proof_only(@seen.with_key(route))
  Stop { location, object: from.object, route: proof_only(route) }
}

fn Walker.location_at(self, address: i128, type_id: TypeId) -> Location {
  extent = @description.layouts.extent(type_id)
  offset = address - @image.base
  if not 0 <= offset <= @image.bytes.size - extent.size { fail Flaw.outside_image }
  if address % extent.alignment != 0 { fail Flaw.misaligned }
  Location { offset: Size(offset), type_id }
}
