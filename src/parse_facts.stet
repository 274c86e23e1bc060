// Reads a fact as it's written. It looks up the objects, constants and variables that the fact
// names, and leaves fields, types and arithmetic to resolve.stet. Each `at`, `start` and `end` is
// an offset in the file.
import ./arithmetic { Value }
import ./description { Relation }
import ./expressions { Expression, is_at_expression, parse_expression, parse_terms }
import ./scope { Scope }
import ./tokens { Mistake, Tokens }

// Each link compares its side with the side before it.
pub data Chain { first: Side, links: List<Link> }
pub data Link { relation: Relation, at: Size, side: Side }

pub type Side =
  | null
  | number(Expression)
  | address_of(WrittenPath)
  | field(WrittenPath, terms: Expression?)

pub data WrittenPath {
  start: Size,
  end: Size,
  star_count: Size,
  object: Size,
  segments: List<Segment>,
}

pub type Segment = once(Move) | repeated(Repeat)
pub data Repeat { moves: List<Move>, count: Expression }
pub type Move = field(name: Str, at: Size) | element(index: Expression)

pub fn Repeat.times(self, variables: [Value]) -> u64 {
  times = @count.value(variables)
  u64.of(times)
    else fail Mistake { at: @count.start, message: "a count can't be negative, but is {times}" }
}

pub fn Chain.repeats(self) -> List<Repeat> {
  var repeats = List<Repeat>()
  @first.add_repeats(edit repeats)
  for link in @links { link.side.add_repeats(edit repeats) }
  repeats
}

fn Side.add_repeats(self, edit repeats: List<Repeat>) {
  from self

  :address_of(path) | :field(path, _) = self else return
  for segment in path.segments {
    if segment is :repeated(repeat) { repeats.push(copy repeat) }
  }
}

pub const expected_relation = "expected ==, !=, <, <=, > or >="

pub fn parse_chain(edit input: Tokens, scope: Scope) -> Chain {
  from input

  first = parse_side(edit input, scope)
  var links = List<Link>()
  loop {
    at = input.offset()
    relation = Relation.all.first_where(each => input.eat(each.symbol)) else break
    links.push(Link { relation, at, side: parse_side(edit input, scope) })
  }

  if links.is_empty() { fail input.error(expected_relation) }
  Chain { first, links }
}

fn parse_side(edit input: Tokens, scope: Scope) -> Side {
  from input

  if input.eat_keyword("null") { return :null }
  if is_at_expression(input, scope) { return :number(parse_expression(edit input, scope)) }
  if input.eat("&") { return :address_of(parse_path(edit input, scope)) }
  path = parse_path(edit input, scope)
  :field(path, parse_terms(edit input, scope))
}

fn parse_path(edit input: Tokens, scope: Scope) -> WrittenPath {
  from input

  start = input.offset()
  var star_count: Size = 0
  while input.eat("*") { star_count += 1 }

  name_start = input.offset()
  name = input.name("a path, a number or null")
  object = scope.description.objects.position(name)
    else fail input.error_at(name_start, "`{name}` hasn't been declared by `let`")

  var segments = List<Segment>()
  while parse_segment(edit input, scope) is some(segment) { segments.push(segment) }
  WrittenPath { start, end: input.offset(), star_count, object, segments }
}

fn parse_segment(edit input: Tokens, scope: Scope) -> Segment? {
  from input

  if parse_move(edit input, scope) is some(move) {
    if input.next_byte() != '{' { return :once(move) }
    return :repeated(Repeat { moves: [move], count: parse_count(edit input, scope) })
  }

  if not input.eat("(") { return none }
  var moves = List<Move>()
  while parse_move(edit input, scope) is some(move) { moves.push(move) }
  refuse_nested_repeat(input)
  if moves.is_empty() { fail input.error("expected a step to repeat") }
  input.expect_token(")")
  :repeated(Repeat { moves, count: parse_count(edit input, scope) })
}

fn parse_count(edit input: Tokens, scope: Scope) -> Expression {
  input.expect_token("\{")
  count = parse_expression(edit input, scope)
  input.expect_token("}")
  if input.next_byte() == '{' { refuse_nested_repeat(input) }
  count
}

fn refuse_nested_repeat(input: Tokens) {
  if input.next_byte() is some('{' | '(') { fail input.error("repeats don't nest") }
}

fn parse_move(edit input: Tokens, scope: Scope) -> Move? {
  from input

  if input.eat(".") or input.eat("->") {
    at = input.offset()
    return :field(input.name("a field's name"), at)
  }

  if not input.eat("[") { return none }
  index = parse_expression(edit input, scope)
  input.expect_token("]")
  :element(index)
}
