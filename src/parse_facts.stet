// Reads the comparisons of a fact, and checks their types.
import ./description { Comparison, FieldPath, Number, Pointer, Relation }
import ./expressions { is_at_expression, parse_expression, parse_terms }
import ./layouts { Layouts, TypeId }
import ./scope { Scope }
import ./tokens { Tokens }

// `target` is the type that's pointed to, and is none for `null`, which fits any.
type Operand = number(Number) | pointer(Pointer, target: TypeId?)

// A path as far as it has been read, and the type that it has reached.
type Walk { path: FieldPath, type_id: TypeId }

pub fn parse_comparisons(edit input: Tokens, scope: Scope) -> List<Comparison> {
  var comparisons = List<Comparison>()
  var left = parse_operand(edit input, scope)
  loop {
    start = input.offset()
    relation = Relation.all.first_where(each => input.eat(each.symbol)) else break
    right = parse_operand(edit input, scope)
    comparison = compare(
      scope.description.layouts, left, relation, right,
    ) catch Mismatch { message } {
      fail input.error_at(start, message)
    }

    comparisons.push(comparison)
    left = right
  }

  if comparisons.is_empty() { fail input.error("expected ==, !=, <, <=, > or >=") }
  comparisons
}

type Mismatch { message: Text }

fn compare(layouts: Layouts, left: Operand, relation: Relation, right: Operand) -> Comparison {
  if left is :number(first) and right is :number(second) {
    return :numbers(first, relation, second)
  }

  (:pointer(first, first_target), :pointer(second, second_target)) = (left, right)
    else fail Mismatch { message: "a pointer can't be compared with a number" }

  if first_target is some(one) and second_target is some(other) and one != other {
    names = "`*{layouts.name(one)}` and `*{layouts.name(other)}`"
    fail Mismatch { message: "{names} are different types, so they can't be compared" }
  }

  if relation is :equal { return :same(first, second) }
  if relation is not :unequal {
    fail Mismatch { message: "pointers can only be compared by == and !=" }
  }

  // Making two pointers differ can take a new object.
  if (first_target else second_target) is some(target) and not layouts.is_defined(target) {
    fail Mismatch { message: not_defined(layouts, target) }
  }

  :different(first, second)
}

fn not_defined(layouts: Layouts, id: TypeId) -> Text {
  "`{layouts.name(id)}` isn't defined yet, so no object of it can be made"
}

fn parse_operand(edit input: Tokens, scope: Scope) -> Operand {
  if input.eat_keyword("null") { return :pointer(:null, none) }
  if is_at_expression(input, scope) {
    return :number(Number { field: none, constant: parse_expression(edit input, scope).value() })
  }

  start = input.offset()
  wants_address = input.eat("&")
  Walk { path, type_id } = parse_path(edit input, scope)
  if wants_address { return :pointer(:address_of(path), type_id) }

  match scope.description.layouts.shape(type_id) {
    :integer(_) => {
      :number(Number { field: path, constant: parse_terms(edit input, scope)?.value() else 0 })
    }
    :pointer(target) => :pointer(:stored_in(path), target)
    :array(_, _, _) | :record(_) | :undefined(_) => {
      text = input.text_since(start)
      fail input.error_at(start, "`{text}` isn't a number or a pointer. Its address is `&{text}`")
    }
  }
}

// As in C, a leading `*` applies to the whole path after it.
fn parse_path(edit input: Tokens, scope: Scope) -> Walk {
  layouts = scope.description.layouts
  start = input.offset()
  var star_count = 0
  while input.eat("*") { star_count += 1 }

  name_start = input.offset()
  name = input.name("a path, a number or null")
  object = scope.description.objects.position(name)
    else fail input.error_at(name_start, "`{name}` hasn't been declared by `let`")

  var walk = Walk {
    path: FieldPath { object, steps: [] },
    type_id: scope.description.objects[name],
  }

  loop {
    if input.eat(".") or input.eat("->") {
      while walk.follow(input, layouts) {}
      walk.enter_field(edit input, layouts)
    } else if input.eat("[") {
      while walk.follow(input, layouts) {}
      walk.enter_element(edit input, scope)
    } else {
      break
    }
  }

  for _ in 0..star_count {
    if not walk.follow(input, layouts) {
      fail input.error_at(start, "`{layouts.name(walk.type_id)}` isn't a pointer")
    }
  }

  walk
}

// Returns false if the path hasn't reached a pointer.
fn Walk.follow(edit self, input: Tokens, layouts: Layouts) -> Bool {
  :pointer(target) = layouts.shape(@type_id) else return false
  if not layouts.is_defined(target) { fail input.error(not_defined(layouts, target)) }
  @path.steps.push(:follow)
  @type_id = target
  true
}

fn Walk.enter_field(edit self, edit input: Tokens, layouts: Layouts) {
  start = input.offset()
  name = input.name("a field's name")
  if layouts.shape(@type_id) is :record(record) and record.fields.position(name) is some(position) {
    return @enter(layouts, position)
  }

  fail input.error_at(start, "`{layouts.name(@type_id)}` has no field `{name}`")
}

fn Walk.enter_element(edit self, edit input: Tokens, scope: Scope) {
  layouts = scope.description.layouts
  start = input.offset()
  index = parse_expression(edit input, scope).value()
  input.expect_token("]")
  if layouts.shape(@type_id) is :array(_, count, _) and 0 <= index < count {
    return @enter(layouts, Size(index))
  }

  fail input.error_at(start, "`{layouts.name(@type_id)}` has no element {index}")
}

fn Walk.enter(edit self, layouts: Layouts, position: Size) {
  @path.steps.push(:enter(position))
  @type_id = layouts.part(@type_id, position).type_id
}
