// Reads expressions, and works them out. Neither recurses, so they can be of any length or depth.
import ./arithmetic { Operator, Value }
import ./scope { Scope }
import ./tokens { Mistake, Tokens }

// `start` is an offset in the file, as is each `at`.
pub type Expression { pub readonly start: Size, form: Form }

// Most are just a number, which is quicker without a list. Code is in postfix order.
type Form = number(Value) | code(List<Instruction>)

type Instruction = number(Value) | variable(Size) | apply(Operator, at: Size)

// `variables` has the value of each variable that was in scope.
pub fn Expression.value(self, variables: [Value] = []) -> Value {
  match @form {
    :number(number) => number
    :code(code) => run(code, variables)
  }
}

fn run(code: [Instruction], variables: [Value]) -> Value {
  var stack = List<Value>()
  for instruction in code {
    match instruction {
      :number(number) => stack.push(number)
      :variable(position) => stack.push(variables[position])
      :apply(operator, at) => {
        right = stack.pop() else panic("an operator comes after its operands")
        edit left = stack[stack.size - 1]
        left = operator.apply(left, right) catch refusal {
          fail Mistake { at, message: refusal.message }
        }
      }
    }
  }

  stack[0]
}

pub fn is_at_expression(input: Tokens, scope: Scope) -> Bool {
  input.next_byte() is some('0'..='9' | '-' | '(') or scope.has_number(input.next_word())
}

pub fn parse_expression(edit input: Tokens, scope: Scope) -> Expression {
  start = input.offset()
  var parser = Parser {}
  if input.is_at_digit() {
    number = input.number()
    if not is_at_operator(input) { return Expression { start, form: :number(number) } }
    parser.code.push(:number(number))
  } else {
    parser.read_operand(edit input, scope)
  }

  parser.read_rest(edit input, scope)
  Expression { start, form: :code(take parser.code) }
}

fn is_at_operator(input: Tokens) -> Bool { input.next_byte() is some('+' | '-' | '*' | '/' | '%') }

// Reads any terms that are added to a field or subtracted from it, as if the field were 0.
pub fn parse_terms(edit input: Tokens, scope: Scope) -> Expression? {
  if input.next_byte() is not some('+' | '-') { return none }
  start = input.offset()
  if eat_lone_term(edit input) is some(term) { return Expression { start, form: :number(term) } }

  var parser = Parser { code: [:number(0)] }
  parser.read_rest(edit input, scope)
  Expression { start, form: :code(take parser.code) }
}

// Eats a sign and a number, if no operator follows them.
fn eat_lone_term(edit input: Tokens) -> Value? {
  var ahead = copy input
  sign = if ahead.eat("+") { 1 } else if ahead.eat("-") { -1 } else { return none }
  if not ahead.is_at_digit() { return none }
  number = ahead.number()
  if is_at_operator(ahead) { return none }
  input = ahead
  i128(number) * sign
}

// This is the shunting-yard algorithm. An operator waits until its right operand is complete.
type Parser { code: List<Instruction> = [], waiting: List<Waiting> = [] }

type Waiting = parenthesis | operator(Operator, precedence: Int, at: Size)

// A leading `-` subtracts from 0, ahead of any other operator.
const negation_precedence = 3

fn Parser.read_operand(edit self, edit input: Tokens, scope: Scope) {
  loop {
    at = input.offset()
    if input.eat("(") {
      @waiting.push(:parenthesis)
    } else if input.eat("-") {
      @code.push(:number(0))
      @waiting.push(:operator(:subtract, negation_precedence, at))
    } else {
      return @code.push(parse_atom(edit input, scope))
    }
  }
}

fn parse_atom(edit input: Tokens, scope: Scope) -> Instruction {
  if not input.is_at_name() { return :number(input.number()) }

  start = input.offset()
  name = input.name("a name")
  if scope.constants.get(name) is some(value) { return :number(value) }
  if scope.variables.get(name) is some(position) { return :variable(position) }
  fail input.error_at(
    start,
    if scope.description.objects.has(name) {
      "`{name}` is an object, and a field can only come first in its side of a comparison"
    } else {
      "`{name}` hasn't been declared by `const` or `for`"
    },
  )
}

// Reads all that follows the first operand.
fn Parser.read_rest(edit self, edit input: Tokens, scope: Scope) {
  loop {
    at = input.offset()
    if Operator.all.first_where(each => input.eat(each.symbol)) is some(operator) {
      @apply_waiting(operator.precedence)
      @waiting.push(:operator(operator, operator.precedence, at))
      @read_operand(edit input, scope)
    } else {
      @apply_waiting(0)
      if @waiting.pop() is none { return }
      input.expect_token(")")
    }
  }
}

// Stops at an open parenthesis, or at an operator whose precedence is below `lowest`.
fn Parser.apply_waiting(edit self, lowest: Int) {
  while @waiting.last() is some(:operator(operator, precedence, at)) and precedence >= lowest {
    @code.push(:apply(operator, at))
    _ = @waiting.pop()
  }
}
