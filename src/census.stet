// Lists the objects that a walk of an image comes to, and checks that they overlap only where the
// facts force them to, and leave no byte unused.
import ./description { Description }
import ./image { Image }
import ./meaning { Route, address_at, facts_hold, is_forced, is_object, size_at }
import ./spans { Fault, Span }
import ./ties { Holder, Shifts, Ties }

pub data Object { offset: Size, size: Size, route: ProofOnly<Route> }

// The named objects come first, in their order. A target is listed once for each way to reach it,
// since whether those have to lead to one object is just what's being checked.
pub type Census {
  pub readonly description: read Description,
  pub readonly image: read Image,
  pub readonly objects: List<Object>,
  ties: Ties,
  targets: Map<(Holder, Size), Size> = Map(),  // each target's number, by its holder and its size
}
  claim @description.objects.size <= @objects.size, @objects.size == @ties.holders.size
  claim every i in 0..@description.objects.size { @objects[i].route == :named(i) }
  claim every object in @objects { is_accurate(@description, @image, object) }
  claim every i, holder in @ties.holders {
    if holder is some(pointer) {
      @objects[i].route is :after(source, :follow)
        and ends_in(@description, @image, @objects, pointer.object, source)
        and address_at(@description, @image, source) == @image.base + pointer.offset
    }
  }
  claim every key, i in @targets {
    i < @objects.size and @ties.holders[i] == key.0 and @objects[i].size == key.1
  }
  claim every pair in @ties.equated {
    @objects.get(pair.0) is some(one)
      and @objects.get(pair.1) is some(other)
      and is_forced(@description, one.route, other.route, other.offset - one.offset)
  }

pub spec fn is_accurate(description: Description, image: Image, object: Object) -> Bool {
  address_at(description, image, object.route) == image.base + object.offset
    and size_at(description, object.route) == object.size
}

// Whether a route's end moves with this object, as the object's parts do.
pub spec fn ends_in(
  description: Description,
  image: Image,
  objects: [Object],
  object: Int,
  route: Route,
) -> Bool {
  objects.get(object) is some(found) and every rival: Image {
    shift(description, image, rival, route) == shift(description, image, rival, found.route)
  }
}

pub spec fn lists(description: Description, objects: [Object], route: Route) -> Bool {
  any object in objects { stands_for(description, object, route) }
}

spec fn stands_for(description: Description, object: Object, route: Route) -> Bool {
  object.size == size_at(description, route) and every image: Image {
    address_at(description, image, object.route) == address_at(description, image, route)
  }
}

pub fn Census.new(description: Description, image: Image) -> Census {
  claim identical(result.description, description), identical(result.image, image)
  claim result.objects.size == description.objects.size

  objects = List.filled_by(description.objects.size, i => named_object(description, image, i))
  Census { description, image, objects, ties: Ties { holders: List.filled(objects.size, none) } }
}

fn named_object(description: Description, image: Image, object: Size) -> Object {
  size = description.layouts.extent(description.objects.value_at(object)).size
  Object { offset: image.named_offsets[object], size, route: proof_only(:named(object)) }
}

// Returns the target's number.
pub fn Census.add_target(edit self, holder: Holder, take target: Object) -> Size {
  proved require is_accurate(@description, @image, target)
  proved require target.route is :after(source, :follow)
    and ends_in(@description, @image, @objects, holder.object, source)
    and address_at(@description, @image, source) == @image.base + holder.offset
  claim identical(@objects, old @objects) or identical(@objects, old @objects + [target])
  claim result < @objects.size and stands_for(@description, @objects[result], target.route)

  number = @targets.get_or_insert((holder, target.size), @objects.size)
  if number < @objects.size { return number }

  @objects.push(target)
  @ties.holders.push(holder)
  number
}

// Notes that a fact equates the ends of two routes, which are in these objects.
pub fn Census.equate(edit self, one: Size, other: Size, routes: ProofOnly<(Route, Route)>) {
  proved require ends_in(@description, @image, @objects, one, routes.0),
    ends_in(@description, @image, @objects, other, routes.1)
  proved require is_forced(@description, routes.0, routes.1, 0)
  proved require address_at(@description, @image, routes.0)
    == address_at(@description, @image, routes.1)

  @ties.equated.push((one, other))
}

pub fn Census.first_fault(self) -> Fault? {
  proved require every object in @objects { is_object(@description, @image, object.route) }
  proved require every route: Route {
    if is_object(@description, @image, route) { lists(@description, @objects, route) }
  }

  claim if result is none {
    meaning.overlaps_are_forced(@description, @image)
      and meaning.wastes_no_bytes(@description, @image)
  }

  clusters = ties.clusters(@ties)
  all = List.filled_by(@objects.size, i => {
    Span {
      start: @objects[i].offset,
      end: @objects[i].offset + @objects[i].size,
      cluster: clusters[i],
    }
  })

  prove every i in 0..@objects.size {
    every j in 0..@objects.size {
      if clusters[i] == clusters[j] {
        is_forced(
          @description,
          @objects[i].route,
          @objects[j].route,
          @objects[j].offset - @objects[i].offset,
        )
      }
    }
  } by {
    tied_objects_are_forced(self, i, j)
  }

  spans.first_fault(all, @image.bytes.size)
}

// How much further on a route ends in `rival` than in `image`.
spec fn shift(description: Description, image: Image, rival: Image, route: Route) -> Int {
  address_at(description, rival, route) - address_at(description, image, route)
}

spec fn shifts_in(census: Census, rival: Image) -> Shifts {
  Shifts {
    of: census.objects.map(object => shift(census.description, census.image, rival, object.route)),
  }
}

proof fn tied_objects_are_forced(census: Census, i: Int, j: Int) {
  require 0 <= i < census.objects.size, 0 <= j < census.objects.size

  spec one = census.objects[i]
  spec other = census.objects[j]
  claim if ties.are_tied(census.ties, i, j) {
    is_forced(census.description, one.route, other.route, other.offset - one.offset)
  }

  // Any image that meets the facts moves the objects only as the ties allow.
  prove every rival: Image {
    if facts_hold(census.description, rival) { ties.obeys(census.ties, shifts_in(census, rival)) }
  }
}
