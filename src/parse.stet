// Reads the input language, which README.md describes.
import scan
import ./description { Description, Fact }
import ./layouts { Layouts, RecordKind, TypeId }
import ./parse_facts { parse_comparisons }
import ./tokens { Tokens }

const keywords: List<Text> = ["struct", "union", "let", "null"]

// Adds one file's statements. They can use all that earlier files declared.
pub fn add_file(edit description: Description, file: Str, contents: Str) {
  // As in C, a line ends with LF, CR LF or CR.
  text = contents.replace("\r\n", "\n").replace("\r", "\n")
  lines = scan.LineIndex.new(text)
  var input = Tokens.new(text)
  input.eat_line_breaks()
  while not input.is_at_end() {
    if input.eat_keyword("struct") {
      parse_record(edit input, edit description.layouts, :struct)
    } else if input.eat_keyword("union") {
      parse_record(edit input, edit description.layouts, :union)
    } else if input.eat_keyword("let") {
      parse_object(edit input, edit description)
    } else {
      start = input.offset()
      comparisons = parse_comparisons(edit input, description)
      line = lines.line_at(start)
      description.facts.push(Fact { file, line, text: input.text_since(start), comparisons })
    }

    if not input.eat_line_breaks() and not input.is_at_end() {
      fail input.error("expected the end of the line")
    }
  }
}

fn parse_record(edit input: Tokens, edit layouts: Layouts, kind: RecordKind) {
  start = input.offset()
  name = input.name("a name for the {kind.name}")
  id = layouts.named(name)
  if layouts.is_defined(id) { fail input.error_at(start, "`{name}` is already a type") }

  input.eat_line_breaks()
  input.expect_token("\{")
  input.eat_line_breaks()

  var members = Map<Text, TypeId>()
  loop {
    field_start = input.offset()
    field = input.name("a field's name")
    if members.has(field) {
      fail input.error_at(field_start, "`{field}` is already a field")
    }

    input.expect_token(":")
    members[field] = parse_type(edit input, edit layouts)

    has_comma = input.eat(",")
    has_line_break = input.eat_line_breaks()
    if input.eat("}") { break }
    if not has_comma and not has_line_break { fail input.error("expected `,`, `}` or a new line") }
  }

  layouts.define(id, kind, members) catch _ {
    fail input.error_at(start, "`{name}` is too large to fit in memory")
  }
}

fn parse_object(edit input: Tokens, edit description: Description) {
  start = input.offset()
  name = input.name("a name for the object")
  if keywords.has(name) { fail input.error_at(start, "`{name}` is a keyword") }
  if description.objects.has(name) { fail input.error_at(start, "`{name}` is already an object") }
  input.expect_token(":")
  description.objects[name] = parse_type(edit input, edit description.layouts)
}

type Prefix = pointer | array(count: u64)

// Reads a type such as `[4]*Node`, and returns one whose size is known.
fn parse_type(edit input: Tokens, edit layouts: Layouts) -> TypeId {
  start = input.offset()
  prefixes = parse_prefixes(edit input)
  name_start = input.offset()
  name = input.name("a type")

  var id = layouts.named(name)
  if not layouts.is_defined(id) and prefixes.last() is not some(:pointer) {
    fail input.error_at(name_start, "`{name}` isn't defined yet, so it can only be pointed to")
  }

  for prefix in reverse prefixes {
    id = match prefix {
      :pointer => layouts.pointer_to(id)
      :array(count) => layouts.array_of(id, count) catch _ {
        fail input.error_at(start, "this array is too large to fit in memory")
      }
    }
  }

  id
}

fn parse_prefixes(edit input: Tokens) -> List<Prefix> {
  var prefixes = List<Prefix>()
  loop {
    if input.eat("*") {
      prefixes.push(:pointer)
    } else if input.eat("[") {
      start = input.offset()
      count = input.number()
      if count == 0 {
        fail input.error_at(start, "an array needs at least one element")
      }

      input.expect_token("]")
      prefixes.push(:array(count))
    } else {
      return prefixes
    }
  }
}
