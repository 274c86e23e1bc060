// Checks facts against finished bytes, by walking them as the code under test would. It takes
// nothing from the solver but the offsets of the named objects.
import ./description { Comparison, Description, FieldPath, Number, Pointer }
import ./image { Image }
import ./layouts { TypeId }
import ./meaning { Route, address_at, begins, is_union_at, route_along, route_of, type_at }

pub type Flaw =
  | untrue
  | outside_image  // an object isn't wholly in the image, or a path follows null
  | misaligned
  | second_member  // a path enters a union by a different member than an earlier one did

// Returns how the image is wrong, and the position of the first fact that shows it, if one does.
pub fn first_flaw(description: Description, image: Image) -> (Size?, Flaw)? {
  claim if result is none { meaning.is_right(description, image) }

  var walker = Walker { description, image }
  for object in 0..description.objects.size {
    invariant every route: Route {
      walker.seen.has(route) == (route is :named(i) and 0 <= i < object)
    }

    _ = walker.start_at(object) catch flaw { return (none, flaw) }
  }

  for position, fact in description.facts {
    invariant every route: Route {
      walker.seen.has(route)
        == ((route is :named(i) and 0 <= i < description.objects.size)
          or any done in description.facts[..position] {
            any comparison in done.comparisons {
              meaning.comparison_uses(description, image, comparison, route)
            }
          })
    }

    invariant every done in description.facts[..position] {
      every comparison in done.comparisons { meaning.holds(description, image, comparison) }
    }

    walker.check_all(fact.comparisons) catch flaw { return (position, flaw) }
  }

  none
}

type Location { offset: Size, type_id: TypeId }

// How far a walk has come.
type Stop { location: Location, route: ProofOnly<Route> }

type Walker {
  description: read Description,
  image: read Image,
  union_members: Map<Location, Size> = Map(),
  seen: ProofOnly<SpecSet<Route>> = proof_only(SpecSet<Route>()),
}
  claim every route: Route {
    if @seen.has(route) { meaning.is_placed(@description, @image, route) }
  }
  claim every route: Route {
    if @seen.has(route) { has_its_member(@description, @image, @union_members, route) }
  }

// If a route ends at a member of a union, that's the one that was noted for the union.
spec fn has_its_member(
  description: Description,
  image: Image,
  members: Map<Location, Size>,
  route: Route,
) -> Bool {
  :after(whole, :enter(member)) = route else return true
  not is_union_at(description, whole)
    or (location_of(description, image, whole) is some(key) and members.get(key) == member)
}

spec fn location_of(description: Description, image: Image, route: Route) -> Location? {
  offset = address_at(description, image, route) - image.base
  type_id = try type_at(description, route)
  if 0 <= offset <= 1 << 56 { Location { offset, type_id } } else { none }
}

spec fn is_at(description: Description, image: Image, stop: Stop) -> Bool {
  image.base + stop.location.offset == address_at(description, image, stop.route)
    and stop.location.type_id == type_at(description, stop.route)
}

fn Walker.check_all(edit self, comparisons: [Comparison]) {
  claim if succeeds {
    every comparison in comparisons { meaning.holds(@description, @image, comparison) }
  }

  claim if succeeds {
    every route: Route {
      @seen.has(route)
        == ((old @seen).has(route) or any comparison in comparisons {
          meaning.comparison_uses(@description, @image, comparison, route)
        })
    }
  }

  for done, comparison in comparisons {
    invariant every earlier in comparisons[..done] { meaning.holds(@description, @image, earlier) }
    invariant every route: Route {
      @seen.has(route)
        == ((old @seen).has(route) or any earlier in comparisons[..done] {
          meaning.comparison_uses(@description, @image, earlier, route)
        })
    }

    if not @evaluate(comparison) { fail Flaw.untrue }
  }
}

fn Walker.evaluate(edit self, comparison: Comparison) -> Bool {
  claim if succeeds { result == meaning.holds(@description, @image, comparison) }
  claim if succeeds {
    every route: Route {
      @seen.has(route)
        == ((old @seen).has(route)
          or meaning.comparison_uses(@description, @image, comparison, route))
    }
  }

  match comparison {
    :numbers(left, relation, right) => relation.holds(@number(left), @number(right))
    :same(left, right) => @address(left) == @address(right)
    :different(left, right) => @address(left) != @address(right)
  }
}

fn Walker.number(edit self, number: Number) -> i128 {
  claim if succeeds {
    meaning.number_value(@description, @image, number) is some(value) and result == value
  }

  claim if succeeds {
    every route: Route {
      @seen.has(route) == ((old @seen).has(route) or meaning.number_uses(number, route))
    }
  }

  path = number.field else return number.constant
  Location { offset, type_id } = @locate(path).location
  :integer(integer) =
    @description.layouts.shape(type_id) else panic("the parser checked that it's a number")
  integer.load(@image.bytes, offset, @image.order) + number.constant
}

fn Walker.address(edit self, pointer: Pointer) -> i128 {
  claim if succeeds {
    result == meaning.pointer_value(@description, @image, pointer)
  }

  claim if succeeds {
    every route: Route {
      @seen.has(route)
        == ((old @seen).has(route) or meaning.pointer_uses(@description, @image, pointer, route))
    }
  }

  stop = match pointer {
    :null => return 0
    :address_of(path) => @locate(path)
    :stored_in(path) => {
      holder = @locate(path)
      @follow(holder) else return 0
    }
  }

  @image.address(stop.location.offset)
}

fn Walker.locate(edit self, path: FieldPath) -> Stop {
  claim if succeeds {
    result.route == route_of(path) and is_at(@description, @image, result)
  }

  claim if succeeds {
    every route: Route {
      @seen.has(route) == ((old @seen).has(route) or begins(route, route_of(path)))
    }
  }

  var stop = @start_at(path.object)
  for done, step in path.steps {
    invariant stop.route == route_along(path.object, path.steps[..done])
    invariant is_at(@description, @image, stop)
    invariant every route: Route {
      @seen.has(route) == ((old @seen).has(route) or begins(route, stop.route))
    }

    stop = match step {
      :follow => @follow(stop) else fail Flaw.outside_image
      :enter(position) => @enter(stop, position)
    }
  }

  stop
}

fn Walker.start_at(edit self, object: Size) -> Stop {
  claim if succeeds {
    result.route == :named(object) and is_at(@description, @image, result)
  }

  claim if succeeds { @seen == (old @seen).with_key(result.route) }

  address = @image.address(@image.named_offsets[object])
  @arrive(address, @description.objects.value_at(object), proof_only(:named(object)))
}

// Returns none if the pointer is null.
fn Walker.follow(edit self, from: Stop) -> Stop? {
  proved require is_at(@description, @image, from)
  spec route = Route.after(from.route, :follow)
  claim if succeeds {
    if result is some(stop) {
      stop.route == route
        and is_at(@description, @image, stop)
        and @seen == (old @seen).with_key(route)
    } else {
      address_at(@description, @image, route) == 0 and @seen == old @seen
    }
  }

  layouts = @description.layouts
  :pointer(target) =
    layouts.shape(from.location.type_id) else panic("the parser checked that it's a pointer")
  address = layouts.address_type.load(@image.bytes, from.location.offset, @image.order)
  if address == 0 { return none }
  @arrive(address, target, proof_only(route))
}

fn Walker.enter(edit self, from: Stop, position: Size) -> Stop {
  proved require is_at(@description, @image, from)
  spec route = Route.after(from.route, :enter(position))
  claim if succeeds {
    result.route == route and is_at(@description, @image, result)
  }

  claim if succeeds { @seen == (old @seen).with_key(route) }

  whole = from.location
  if @description.layouts.is_union(whole.type_id) {
    if @union_members.get_or_insert(whole, position) != position { fail Flaw.second_member }
  }

  part = @description.layouts.part(whole.type_id, position)
  @arrive(@image.address(whole.offset) + part.offset, part.type_id, proof_only(route))
}

fn Walker.arrive(edit self, address: i128, type_id: TypeId, route: ProofOnly<Route>) -> Stop {
  proved require address == address_at(@description, @image, route)
  proved require type_id == type_at(@description, route)
  proved require has_its_member(@description, @image, @union_members, route)
  claim if succeeds {
    result.route == route and is_at(@description, @image, result)
  }

  claim if succeeds { @seen == (old @seen).with_key(route) }

  extent = @description.layouts.extent(type_id)
  offset = address - @image.base
  if not 0 <= offset <= @image.bytes.size - extent.size { fail Flaw.outside_image }
  if address % extent.alignment != 0 { fail Flaw.misaligned }
  @seen = proof_only(@seen.with_key(route))
  Stop { location: Location { offset: Size(offset), type_id }, route }
}
