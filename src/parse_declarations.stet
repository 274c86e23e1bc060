// Reads the declarations of records, objects and constants.
import ./expressions { parse_expression }
import ./layouts { RecordKind, TypeId }
import ./scope { Scope }
import ./tokens { Tokens }

// Adds a declaration to the scope. Returns false, and reads nothing, if none starts here.
pub fn eat_declaration(edit input: Tokens, edit scope: Scope) -> Bool {
  if input.eat_keyword("struct") {
    parse_record(edit input, edit scope, :struct)
  } else if input.eat_keyword("union") {
    parse_record(edit input, edit scope, :union)
  } else if input.eat_keyword("let") {
    parse_object(edit input, edit scope)
  } else if input.eat_soft_keyword("const") {
    parse_constant(edit input, edit scope)
  } else {
    return false
  }

  true
}

fn parse_record(edit input: Tokens, edit scope: Scope, kind: RecordKind) {
  start = input.offset()
  name = input.name("a name for the {kind.name}")
  id = scope.description.layouts.named(name)
  if scope.description.layouts.is_defined(id) {
    fail input.error_at(start, "`{name}` is already a type")
  }

  input.eat_line_breaks()
  input.expect_token("\{")
  input.eat_line_breaks()

  var members = Map<Text, TypeId>()
  loop {
    field_start = input.offset()
    field = input.name("a field's name")
    if members.has(field) {
      fail input.error_at(field_start, "`{field}` is already a field")
    }

    input.expect_token(":")
    members[field] = parse_type(edit input, edit scope)

    has_comma = input.eat(",")
    has_line_break = input.eat_line_breaks()
    if input.eat("}") { break }
    if not has_comma and not has_line_break { fail input.error("expected `,`, `}` or a new line") }
  }

  scope.description.layouts.define(id, kind, members) catch _ {
    fail input.error_at(start, "`{name}` is too large to fit in memory")
  }
}

fn parse_object(edit input: Tokens, edit scope: Scope) {
  name = scope.new_name(edit input, "a name for the object")
  input.expect_token(":")
  scope.description.objects[name] = parse_type(edit input, edit scope)
}

fn parse_constant(edit input: Tokens, edit scope: Scope) {
  name = scope.new_name(edit input, "a name for the constant")
  input.expect_token("=")
  scope.constants[name] = parse_expression(edit input, scope).value()
}

type Prefix = pointer | array(count: i128)

// Reads a type such as `[4]*Node`, and returns one whose size is known.
fn parse_type(edit input: Tokens, edit scope: Scope) -> TypeId {
  start = input.offset()
  prefixes = parse_prefixes(edit input, scope)
  name_start = input.offset()
  name = input.name("a type")

  edit layouts = scope.description.layouts
  var id = layouts.named(name)
  if not layouts.is_defined(id) and prefixes.last() is not some(:pointer) {
    fail input.error_at(name_start, "`{name}` isn't defined yet, so it can only be pointed to")
  }

  for prefix in reverse prefixes {
    id = match prefix {
      :pointer => layouts.pointer_to(id)
      :array(count) => layouts.array_of(id, count) catch _ {
        fail input.error_at(start, "this array is too large to fit in memory")
      }
    }
  }

  id
}

fn parse_prefixes(edit input: Tokens, scope: Scope) -> List<Prefix> {
  var prefixes = List<Prefix>()
  loop {
    if input.eat("*") {
      prefixes.push(:pointer)
    } else if input.eat("[") {
      start = input.offset()
      count = parse_expression(edit input, scope).value()
      if count <= 0 {
        fail input.error_at(start, "an array needs at least one element")
      }

      input.expect_token("]")
      prefixes.push(:array(count))
    } else {
      return prefixes
    }
  }
}
