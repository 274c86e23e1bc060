// Turns a fact as it's written into comparisons, and checks their types.
import ./arithmetic { Value }
import ./description { Comparison, Description, FieldPath, Number, Pointer, Relation }
import ./expressions { Expression }
import ./layouts { Layouts, TypeId }
import ./parse_facts { Chain, Move, Side, WrittenPath, expected_relation }
import ./tokens { Mistake, Tokens, expected_line_end }

// `input` has the file that the fact was read from, and `variables` has its variables' values.
pub data Resolver { description: read Description, input: read Tokens, variables: [Value] }

// `target` is the type that's pointed to, and is none for `null`, which fits any.
type Operand = number(Number) | pointer(Pointer, target: TypeId?)

// A path as far as it has been followed, and the type that it has reached.
type Walk { path: FieldPath, type_id: TypeId }

pub fn Resolver.comparisons(self, chain: Chain) -> List<Comparison> {
  var comparisons = List<Comparison>()
  var left = @operand(chain.first)
  refuse_terms_after_pointer(chain.first, left, expected_relation)
  for link in chain.links {
    right = @operand(link.side)
    comparison = compare(@description.layouts, left, link.relation, right) catch e {
      fail Mistake { at: link.at, message: e.message }
    }

    refuse_terms_after_pointer(link.side, right, expected_line_end)
    comparisons.push(comparison)
    left = right
  }

  comparisons
}

// The parser can't tell a pointer from a number, so it reads on past where a pointer's side ends.
fn refuse_terms_after_pointer(side: Side, operand: Operand, message: Str) {
  if side is :field(_, some(terms)) and operand is :pointer(_, _) {
    fail Mistake { at: terms.start, message }
  }
}

type Mismatch { message: Text }

fn compare(layouts: Layouts, take left: Operand, relation: Relation, right: Operand) -> Comparison {
  if left is :number(first) and right is :number(second) {
    return :numbers(first, relation, second)
  }

  (:pointer(first, first_target), :pointer(second, second_target)) = (left, right)
    else fail Mismatch { message: "a pointer can't be compared with a number" }

  if first_target is some(one) and second_target is some(other) and one != other {
    names = "`*{layouts.name(one)}` and `*{layouts.name(other)}`"
    fail Mismatch { message: "{names} are different types, so they can't be compared" }
  }

  if relation is :equal { return :same(first, second) }
  if relation is not :unequal {
    fail Mismatch { message: "pointers can only be compared by == and !=" }
  }

  // Making two pointers differ can take a new object.
  if (first_target else second_target) is some(target) and not layouts.is_defined(target) {
    fail Mismatch { message: not_defined(layouts, target) }
  }

  :different(first, second)
}

fn not_defined(layouts: Layouts, id: TypeId) -> Text {
  "`{layouts.name(id)}` isn't defined yet, so no object of it can be made"
}

fn Resolver.operand(self, side: Side) -> Operand {
  match side {
    :null => :pointer(:null, none)
    :number(number) => :number(Number { field: none, constant: number.value(@variables) })
    :address_of(written) => {
      Walk { path, type_id } = @walk(written)
      :pointer(:address_of(path), type_id)
    }
    :field(written, terms) => @field(written, terms)
  }
}

fn Resolver.field(self, written: WrittenPath, terms: Expression?) -> Operand {
  Walk { path, type_id } = @walk(written)
  match @description.layouts.shape(type_id) {
    :integer(_) => :number(Number { field: path, constant: terms?.value(@variables) else 0 })
    :pointer(target) => :pointer(:stored_in(path), target)
    :array(_, _, _) | :record(_) | :undefined(_) => {
      text = @input.text_between(written.start, written.end)
      message = "`{text}` isn't a number or a pointer. Its address is `&{text}`"
      fail Mistake { at: written.start, message }
    }
  }
}

fn Resolver.walk(self, written: WrittenPath) -> Walk {
  layouts = @description.layouts
  object = written.object
  var walk = Walk {
    path: FieldPath { object, steps: [] },
    type_id: @description.objects.value_at(object),
  }

  for segment in written.segments {
    match segment {
      :once(move) => walk.make(move, layouts, @variables)
      :repeated(repeat) => for _ in 0..repeat.times(@variables) {
        for move in repeat.moves { walk.make(move, layouts, @variables) }
      }
    }
  }

  // As in C, a leading `*` applies to the whole path after it.
  for _ in 0..written.star_count {
    if not walk.follow(layouts, written.end) {
      fail Mistake { at: written.start, message: "`{layouts.name(walk.type_id)}` isn't a pointer" }
    }
  }

  walk
}

fn Walk.make(edit self, move: Move, layouts: Layouts, variables: [Value]) {
  match move {
    :field(name, at) => @enter_field(layouts, name, at)
    :element(index) => @enter_element(layouts, index.value(variables), index.start)
  }
}

// Returns false if the path hasn't reached a pointer.
fn Walk.follow(edit self, layouts: Layouts, at: Size) -> Bool {
  :pointer(target) = layouts.shape(@type_id) else return false
  if not layouts.is_defined(target) { fail Mistake { at, message: not_defined(layouts, target) } }
  @path.steps.push(:follow)
  @type_id = target
  true
}

fn Walk.enter_field(edit self, layouts: Layouts, name: Str, at: Size) {
  while @follow(layouts, at) {}
  if layouts.shape(@type_id) is :record(record) and record.fields.position(name) is some(position) {
    return @enter(layouts, position)
  }

  fail Mistake { at, message: "`{layouts.name(@type_id)}` has no field `{name}`" }
}

fn Walk.enter_element(edit self, layouts: Layouts, index: i128, at: Size) {
  while @follow(layouts, at) {}
  if layouts.shape(@type_id) is :array(_, count, _) and 0 <= index < count {
    return @enter(layouts, Size(index))
  }

  fail Mistake { at, message: "`{layouts.name(@type_id)}` has no element {index}" }
}

fn Walk.enter(edit self, layouts: Layouts, position: Size) {
  @path.steps.push(:enter(position))
  @type_id = layouts.part(@type_id, position).type_id
}
