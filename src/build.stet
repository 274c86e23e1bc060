// Turns facts into bytes.
import ./budget { Budget, Undecided, usual_limit }
import ./description { Description }
import ./image { Base, Image }
import ./integers { ByteOrder }
import ./layouts { Layouts }
import ./meaning
import ./packing { ByteCount, TooLarge }
import ./places { Clash, PlaceId, Places }
import ./solve { Solution }
import ./verify

pub data Fixture {
  image: Image,
  fill: u8,  // what's in each byte that no fact mentions
  solution: Solution,
  // of every place that exists, in order, with a whole before its parts
  offsets: Map<PlaceId, Size>,
}

pub fn build(
  description: Description,
  base: Base,
  order: ByteOrder,
  limit: Int? = usual_limit,
  fill: u8 = 0,
) -> Fixture fails Clash | Undecided | TooLarge uses nothing {
  claim if succeeds { meaning.is_right(description, result.image) }
  claim if succeeds { result.image.base == base and result.image.order == order }
  claim if succeeds { result.fill == fill }
  claim if succeeds {
    every at, byte in result.image.bytes {
      byte == fill or is_in_a_value(description.layouts, result.solution, result.offsets, at)
    }
  }

  layouts = description.layouts
  var budget = Budget.new(limit)
  solution = solve.solve(description, description.all_facts(), edit budget)
  (offsets, size) = assign_offsets(layouts, solution.places)
  if i128(base) + size - 1 > layouts.address_type.highest { fail TooLarge {} }

  named_offsets = List.filled_by(description.objects.size, i => offsets[solution.places.named(i)])
  var image = Image { base, order, bytes: List.filled(size, fill), named_offsets }
  store_values(edit image, layouts, solution, offsets)

  if verify.first_flaw(description, image) is some((position, flaw)) {
    culprit = position.map(at => " for the fact on line {description.facts[at].line}") else ""
    panic("the image is wrong{culprit}: {flaw}")
  }

  Fixture { image, fill, solution, offsets }
}

// Returns the offset of each place, and the size of the image.
fn assign_offsets(layouts: Layouts, places: Places) -> (Map<PlaceId, Size>, ByteCount) {
  // Each size is a multiple of its alignment, so with the strictest first, none needs padding.
  objects = places.objects().sorted_by(id => -layouts.extent(places.get(id).type_id).alignment)
  packed = packing.pack(objects.map(id => layouts.extent(places.get(id).type_id)))

  var offsets = Map<PlaceId, Size>(), pending = List<(PlaceId, Size)>()
  for i, object in objects {
    pending.push((object, packed.offsets[i]))
    while pending.pop() is some((id, offset)) {
      offsets[id] = offset
      place = places.get(id)
      for position in reverse place.parts.keys().sorted() {
        part_offset = offset + layouts.part(place.type_id, position).offset
        pending.push((places.root(place.parts[position]), part_offset))
      }
    }
  }

  (offsets, packed.end)
}

// Whether a byte is part of a pointer or a number that the solver gave a value.
spec fn is_in_a_value(
  layouts: Layouts,
  solution: Solution,
  offsets: Map<PlaceId, Size>,
  at: Int,
) -> Bool {
  any id, offset in offsets {
    place = solution.places.get(id)
    (place.target is not none and offset <= at < offset + layouts.address_type.size)
      or (solution.numbers.has(id)
        and offset <= at < offset + meaning.size_of(layouts, place.type_id))
  }
}

// Stores each number and pointer that a fact mentions, and leaves all other bytes as they are.
fn store_values(
  edit image: Image,
  layouts: Layouts,
  solution: Solution,
  offsets: Map<PlaceId, Size>,
) {
  for id, offset in offsets {
    place = solution.places.get(id)
    if place.target is not none {
      target = solution.places.present_target(id)
      address = if target is some(object) { image.address(offsets[object]) } else { 0 }
      layouts.address_type.store(edit image.bytes, offset, image.order, address)
    } else if solution.numbers.get(id) is some(choice) {
      :integer(integer) = layouts.shape(place.type_id) else panic("only integers are given values")
      integer.store(edit image.bytes, offset, image.order, choice.value)
    }
  }
}
