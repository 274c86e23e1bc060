// Reads the input language, which README.md describes.
import ./description { Description, Fact }
import ./expressions { parse_expression }
import ./layouts { Layouts, RecordKind, TypeId }
import ./parse_facts { Chain, parse_chain }
import ./quotas { Quota }
import ./for_ranges { ForRange, for_each_combination, parse_ranges, with_values }
import ./resolve { Resolver }
import ./scope { Scope }
import ./tokens { Mistake, Tokens, expected_line_end }

// One reading of the input. If it's counting, it holds the input to its limits, and leaves out the
// facts of `for` lines.
pub type Pass {
  scope: Scope,
  is_counting: Bool,
  values: Quota,
  steps: Quota,
  pub readonly has_left_out_facts: Bool = false,
}

pub fn Pass.new(take layouts: Layouts, is_counting: Bool) -> Pass {
  Pass {
    scope: Scope { description: Description { layouts } },
    is_counting,
    values: Quota { counted: :values, is_lifted: not is_counting },
    steps: Quota { counted: :steps, is_lifted: not is_counting },
  }
}

pub fn Pass.has_too_many(self) -> Bool { @values.is_exceeded() or @steps.is_exceeded() }

pub fn Pass.into_description(take self) -> Description { @scope.description }

// Adds one file's statements. Its lines have to end with LF.
pub fn Pass.add_file(edit self, file: Str, text: Str) {
  var input = Tokens.new(text)
  input.eat_line_breaks()
  while not input.is_at_end() {
    @add_statement(edit input, file) catch Mistake { at, message } {
      fail input.error_at(at, message)
    }

    if not input.eat_line_breaks() and not input.is_at_end() { fail input.error(expected_line_end) }
  }
}

fn Pass.add_statement(edit self, edit input: Tokens, file: Str) {
  if input.eat_keyword("struct") {
    parse_record(edit input, edit @scope, :struct)
  } else if input.eat_keyword("union") {
    parse_record(edit input, edit @scope, :union)
  } else if input.eat_keyword("let") {
    parse_object(edit input, edit @scope)
  } else if input.eat_soft_keyword("const") {
    parse_constant(edit input, edit @scope)
  } else {
    @add_facts(edit input, file)
  }
}

// Adds a fact, or one for each combination of values if the line has ranges.
fn Pass.add_facts(edit self, edit input: Tokens, file: Str) {
  start = input.offset()
  ranges = if input.eat_soft_keyword("for") { parse_ranges(edit input, edit @scope) } else { [] }
  chain = parse_chain(edit input, @scope)
  @scope.variables.clear()

  if @is_counting {
    @count(ranges, chain)
    if not ranges.is_empty() { return }
  }

  line = input.line
  written = input.text_since(start)
  edit description = @scope.description
  for_each_combination(ranges, edit @values, variables => {
    comparisons = Resolver { description, input, variables }.comparisons(chain)
    text = with_values(written, ranges, variables)
    description.facts.push(Fact { file, line, text, comparisons })
  })
}

fn Pass.count(edit self, ranges: [ForRange], chain: Chain) {
  repeats = chain.repeats()
  if ranges.is_empty() and repeats.is_empty() { return }

  // This comes first, since counting can stop at a mistake that isn't the line's first.
  if not ranges.is_empty() { @has_left_out_facts = true }
  edit steps = @steps
  for_each_combination(ranges, edit @values, variables => {
    for repeat in repeats {
      steps.spend(i128(repeat.times(variables)) * repeat.moves.size, repeat.count.start)
    }
  })
}

fn parse_record(edit input: Tokens, edit scope: Scope, kind: RecordKind) {
  start = input.offset()
  name = input.name("a name for the {kind.name}")
  id = scope.description.layouts.named(name)
  if scope.description.layouts.is_defined(id) {
    fail input.error_at(start, "`{name}` is already a type")
  }

  input.eat_line_breaks()
  input.expect_token("\{")
  input.eat_line_breaks()

  var members = Map<Text, TypeId>()
  loop {
    field_start = input.offset()
    field = input.name("a field's name")
    if members.has(field) {
      fail input.error_at(field_start, "`{field}` is already a field")
    }

    input.expect_token(":")
    members[field] = parse_type(edit input, edit scope)

    has_comma = input.eat(",")
    has_line_break = input.eat_line_breaks()
    if input.eat("}") { break }
    if not has_comma and not has_line_break { fail input.error("expected `,`, `}` or a new line") }
  }

  scope.description.layouts.define(id, kind, members) catch _ {
    fail input.error_at(start, "`{name}` is too large to fit in memory")
  }
}

fn parse_object(edit input: Tokens, edit scope: Scope) {
  name = scope.new_name(edit input, "a name for the object")
  input.expect_token(":")
  scope.description.objects[name] = parse_type(edit input, edit scope)
}

fn parse_constant(edit input: Tokens, edit scope: Scope) {
  name = scope.new_name(edit input, "a name for the constant")
  input.expect_token("=")
  scope.constants[name] = parse_expression(edit input, scope).value()
}

type Prefix = pointer | array(count: i128)

// Reads a type such as `[4]*Node`, and returns one whose size is known.
fn parse_type(edit input: Tokens, edit scope: Scope) -> TypeId {
  start = input.offset()
  prefixes = parse_prefixes(edit input, scope)
  name_start = input.offset()
  name = input.name("a type")

  edit layouts = scope.description.layouts
  var id = layouts.named(name)
  if not layouts.is_defined(id) and prefixes.last() is not some(:pointer) {
    fail input.error_at(name_start, "`{name}` isn't defined yet, so it can only be pointed to")
  }

  for prefix in reverse prefixes {
    id = match prefix {
      :pointer => layouts.pointer_to(id)
      :array(count) => layouts.array_of(id, count) catch _ {
        fail input.error_at(start, "this array is too large to fit in memory")
      }
    }
  }

  id
}

fn parse_prefixes(edit input: Tokens, scope: Scope) -> List<Prefix> {
  var prefixes = List<Prefix>()
  loop {
    if input.eat("*") {
      prefixes.push(:pointer)
    } else if input.eat("[") {
      start = input.offset()
      count = parse_expression(edit input, scope).value()
      if count <= 0 {
        fail input.error_at(start, "an array needs at least one element")
      }

      input.expect_token("]")
      prefixes.push(:array(count))
    } else {
      return prefixes
    }
  }
}
