// Checks facts against finished bytes, by walking them as the code under test would. It takes
// nothing from the solver but the offsets of the named objects.
import ./description { Comparison, Description, FieldPath, Number, Pointer }
import ./image { Image }
import ./layouts { Layouts, TypeId }

pub type Flaw =
  | untrue
  | outside_image  // a path reaches an object that isn't wholly in the image, or follows null
  | misaligned
  | second_member  // a path enters a union by a different member than an earlier one did

// Returns the position of the first fact that the image doesn't meet, and how it fails to.
pub fn first_flaw(description: Description, image: Image) -> (Size, Flaw)? {
  object_types = description.objects.values()
  var walker = Walker { layouts: description.layouts, image, object_types }
  for position, fact in description.facts {
    for comparison in fact.comparisons {
      is_true = walker.evaluate(comparison) catch flaw { return (position, flaw) }
      if not is_true { return (position, :untrue) }
    }
  }

  none
}

type Location { offset: Size, type_id: TypeId }

type Walker {
  layouts: read Layouts,
  image: read Image,
  object_types: [TypeId],
  union_members: Map<Location, Size> = Map(),
}

fn Walker.evaluate(edit self, comparison: Comparison) -> Bool {
  match comparison {
    :numbers(left, relation, right) => relation.holds(@number(left), @number(right))
    :same(left, right) => @address(left) == @address(right)
    :different(left, right) => @address(left) != @address(right)
  }
}

fn Walker.number(edit self, number: Number) -> i128 {
  path = number.field else return number.constant
  Location { offset, type_id } = @locate(path)
  :integer(integer) = @layouts.shape(type_id) else panic("the parser checked that it's a number")
  integer.load(@image.bytes, offset, @image.order) + number.constant
}

fn Walker.address(edit self, pointer: Pointer) -> i128 {
  match pointer {
    :null => 0
    :address_of(path) => {
      location = @locate(path)
      @image.address(location.offset)
    }
    :stored_in(path) => {
      location = @locate(path)
      @load_pointer(location)
    }
  }
}

fn Walker.load_pointer(self, location: Location) -> i128 {
  @layouts.address_type.load(@image.bytes, location.offset, @image.order)
}

fn Walker.locate(edit self, path: FieldPath) -> Location {
  start = @image.address(@image.named_offsets[path.object])
  var location = @object_at(start, @object_types[path.object])
  for step in path.steps {
    location = match step {
      :follow => @follow(location)
      :enter(position) => @enter(location, position)
    }
  }

  location
}

fn Walker.follow(self, location: Location) -> Location {
  :pointer(target) =
    @layouts.shape(location.type_id) else panic("the parser checked that it's a pointer")
  @object_at(@load_pointer(location), target)
}

fn Walker.enter(edit self, location: Location, position: Size) -> Location {
  if @layouts.is_union(location.type_id) {
    if @union_members.get_or_insert(location, position) != position { fail Flaw.second_member }
  }

  part = @layouts.part(location.type_id, position)
  Location { offset: location.offset + part.offset, type_id: part.type_id }
}

fn Walker.object_at(self, address: i128, type_id: TypeId) -> Location {
  extent = @layouts.extent(type_id)
  offset = address - @image.base
  if not 0 <= offset <= @image.bytes.size - extent.size { fail Flaw.outside_image }
  if address % extent.alignment != 0 { fail Flaw.misaligned }
  Location { offset: Size(offset), type_id }
}
