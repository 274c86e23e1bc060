// The table of types, which are laid out as C lays them out: each integer and pointer is aligned
// to its own size, and each record to its strictest field.
import ./integers { Integer }
import ./meaning { alignment_of, size_of }
import ./packing { Alignment, ByteCount, Extent, TooLarge }

// Each type is in the table once, so two types are the same just when their ids are.
pub type TypeId = index of Layouts.shapes

pub type RecordKind = struct | union
pub data Part { type_id: TypeId, offset: ByteCount }
pub data Record { name: Text, kind: RecordKind, fields: Map<Text, Part>, extent: Extent }

pub type Shape =
  | integer(Integer)
  | pointer(TypeId)
  | array(element: TypeId, count: ByteCount, Extent)
  | record(Record)
  | undefined(name: Text)  // a record that has been named, but has no fields yet

type Spelling = named(Text) | pointer(TypeId) | array(TypeId, Int)

pub type Layouts {
  pub readonly address_type: Integer,  // how a pointer is stored
  pub readonly shapes: List<Shape> = [],
  ids: Map<Spelling, TypeId> = Map(),
}

pub fn Layouts.new(address_type: Integer) -> Layouts { Layouts { address_type } }

fn Layouts.intern(edit self, spelling: Spelling, take shape: Shape) -> TypeId {
  if @ids.get(spelling) is some(known) { return known }
  @shapes.push(shape)
  id = TypeId.at(@shapes, @shapes.size - 1)
  @ids[spelling] = id
  id
}

// Any name that isn't an integer type's stands for a record, which may be defined later.
pub fn Layouts.named(edit self, name: Str) -> TypeId {
  shape: Shape = if Integer.from_name(name) is some(integer) {
    :integer(integer)
  } else {
    :undefined(name)
  }

  @intern(:named(name), shape)
}

pub fn Layouts.pointer_to(edit self, target: TypeId) -> TypeId {
  @intern(:pointer(target), :pointer(target))
}

pub fn Layouts.array_of(edit self, element: TypeId, count: i128) -> TypeId {
  require count > 0

  each_one = @extent(element)
  if count > packing.max_bytes / each_one.size { fail TooLarge {} }
  extent = Extent { ..each_one, size: each_one.size * Int(count) }
  @intern(:array(element, Int(count)), :array(element, Int(count), extent))
}

// Gives an undefined record its fields, whose own types have to be defined.
pub fn Layouts.define(edit self, id: TypeId, kind: RecordKind, members: Map<Text, TypeId>) {
  require not members.is_empty()

  claim if succeeds {
    @shapes[id] is :record(record)
      and record.kind == kind
      and record.fields.size == members.size
      and (every i, member in members.entry_list() {
        record.fields.key_at(i) == member.key and record.fields.value_at(i).type_id == member.value
      })
      and is_laid_out(old self, record)
  }

  extents = members.values().map(member => @extent(member))
  var alignment: Alignment = 1, largest: ByteCount = 0
  for done, extent in extents {
    invariant every earlier in extents[..done] {
      earlier.alignment <= alignment and earlier.size <= largest
    }

    alignment = max(alignment, extent.alignment)
    largest = max(largest, extent.size)
  }

  packed = match kind {
    :struct => packing.pack(extents)
    :union => packing.Packing { offsets: List.filled(extents.size, 0), end: largest }
  }

  var fields = Map<Text, Part>()
  for i in 0..members.size {
    invariant fields.size == i
    invariant every j in 0..i {
      fields.key_at(j) == members.key_at(j)
        and fields.value_at(j) == Part { type_id: members.value_at(j), offset: packed.offsets[j] }
    }

    fields[members.key_at(i)] = Part { type_id: members.value_at(i), offset: packed.offsets[i] }
  }

  extent = Extent { size: packed.end.round_up(alignment), alignment }
  @shapes[id] = :record(Record { name: @name(id), kind, fields, extent })
}

// Each field is inside the record, and is aligned wherever the record is, even in an array. A
// struct's fields are in order and don't overlap, and a union's all start at its first byte.
spec fn is_laid_out(layouts: Layouts, record: Record) -> Bool {
  fields = record.fields.entry_list().map(entry => entry.value)
  record.extent.size % record.extent.alignment == 0 and every j, field in fields {
    alignment = alignment_of(layouts, field.type_id)
    alignment > 0
      and field.offset % alignment == 0
      and record.extent.alignment % alignment == 0
      and field.offset + size_of(layouts, field.type_id) <= record.extent.size
      and match record.kind {
        :union => field.offset == 0
        :struct => every earlier in fields[..j] {
          earlier.offset + size_of(layouts, earlier.type_id) <= field.offset
        }
      }
  }
}

pub fn Layouts.shape(self, id: TypeId) -> read Shape { @shapes[id] }

pub fn Layouts.is_defined(self, id: TypeId) -> Bool { @shapes[id] is not :undefined(_) }

pub fn Layouts.is_union(self, id: TypeId) -> Bool {
  @shapes[id] is :record(record) and record.kind is :union
}

pub fn Layouts.extent(self, id: TypeId) -> Extent {
  match @shapes[id] {
    :integer(integer) => Extent { size: integer.size, alignment: integer.size }
    :pointer(_) => Extent { size: @address_type.size, alignment: @address_type.size }
    :array(_, _, extent) => extent
    :record(record) => record.extent
    :undefined(_) => panic("a record is defined before its size is needed")
  }
}

// Returns a record's field or an array's element, by its position.
pub fn Layouts.part(self, id: TypeId, position: Size) -> Part {
  match @shapes[id] {
    :record(record) => record.fields.value_at(position)
    :array(element, _, _) => Part { type_id: element, offset: position * @extent(element).size }
    :integer(_) | :pointer(_) | :undefined(_) => panic("only records and arrays have parts")
  }
}

// Returns the step that a path takes to reach a part, such as `.count` or `[2]`.
pub fn Layouts.part_name(self, id: TypeId, position: Size) -> Text {
  if @shapes[id] is :record(record) { ".{record.fields.key_at(position)}" } else { "[{position}]" }
}

pub fn Layouts.name(self, id: TypeId) -> Text {
  var prefix = "", inner = id
  loop {
    match @shapes[inner] {
      :integer(integer) => return prefix + integer.name
      :record(record) => return prefix + record.name
      :undefined(name) => return prefix + name
      :pointer(target) => {
        prefix.add("*")
        inner = target
      }
      :array(element, count, _) => {
        prefix.add("[{count}]")
        inner = element
      }
    }
  }
}
