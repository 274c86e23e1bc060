// Reads expressions, and works them out. Neither recurses, so they can be of any length or depth.
import ./arithmetic { Operator, Value }
import ./scope { Scope }
import ./tokens { Mistake, Tokens }

// `code` is in postfix order. `start` is an offset in the file, as is each `at`.
pub type Expression { pub readonly start: Size, code: List<Instruction> }

type Instruction = number(Value) | variable(Size) | apply(Operator, at: Size)

// `variables` has the value of each variable that was in scope.
pub fn Expression.value(self, variables: [Value] = []) -> Value {
  if @code is [:number(only)] { return only }

  var stack = List<Value>()
  for instruction in @code {
    match instruction {
      :number(number) => stack.push(number)
      :variable(position) => stack.push(variables[position])
      :apply(operator, at) => {
        right = stack.pop() else panic("an operator comes after its operands")
        edit left = stack[stack.size - 1]
        left = operator.apply(left, right) catch refusal {
          fail Mistake { at, message: refusal.message }
        }
      }
    }
  }

  stack[0]
}

pub fn is_at_expression(input: Tokens, scope: Scope) -> Bool {
  input.next_byte() is some('0'..='9' | '-' | '(') or scope.has_number(input.next_word())
}

pub fn parse_expression(edit input: Tokens, scope: Scope) -> Expression {
  start = input.offset()
  var parser = Parser {}
  parser.read_operand(edit input, scope)
  parser.read_rest(edit input, scope)
  Expression { start, code: take parser.code }
}

// Reads any terms that are added to a field or subtracted from it, as if the field were 0.
pub fn parse_terms(edit input: Tokens, scope: Scope) -> Expression? {
  if input.next_byte() is not some('+' | '-') { return none }
  start = input.offset()
  var parser = Parser { code: [:number(0)] }
  parser.read_rest(edit input, scope)
  Expression { start, code: take parser.code }
}

// This is the shunting-yard algorithm. An operator waits until its right operand is complete.
type Parser { code: List<Instruction> = [], waiting: List<Waiting> = [] }

type Waiting = parenthesis | operator(Operator, precedence: Int, at: Size)

// A leading `-` subtracts from 0, ahead of any other operator.
const negation_precedence = 3

fn Parser.read_operand(edit self, edit input: Tokens, scope: Scope) {
  loop {
    at = input.offset()
    if input.eat("(") {
      @waiting.push(:parenthesis)
    } else if input.eat("-") {
      @code.push(:number(0))
      @waiting.push(:operator(:subtract, negation_precedence, at))
    } else {
      return @code.push(parse_atom(edit input, scope))
    }
  }
}

fn parse_atom(edit input: Tokens, scope: Scope) -> Instruction {
  if not input.is_at_name() { return :number(input.number()) }

  start = input.offset()
  name = input.name("a name")
  if scope.constants.get(name) is some(value) { return :number(value) }
  if scope.variables.get(name) is some(position) { return :variable(position) }
  fail input.error_at(
    start,
    if scope.description.objects.has(name) {
      "`{name}` is an object, and a field can only come first in its side of a comparison"
    } else {
      "`{name}` hasn't been declared by `const` or `for`"
    },
  )
}

// Reads all that follows the first operand.
fn Parser.read_rest(edit self, edit input: Tokens, scope: Scope) {
  loop {
    at = input.offset()
    if Operator.all.first_where(each => input.eat(each.symbol)) is some(operator) {
      @apply_waiting(operator.precedence)
      @waiting.push(:operator(operator, operator.precedence, at))
      @read_operand(edit input, scope)
    } else {
      @apply_waiting(0)
      if @waiting.pop() is none { return }
      input.expect_token(")")
    }
  }
}

// Stops at an open parenthesis, or at an operator whose precedence is below `lowest`.
fn Parser.apply_waiting(edit self, lowest: Int) {
  while @waiting.last() is some(:operator(operator, precedence, at)) and precedence >= lowest {
    @code.push(:apply(operator, at))
    _ = @waiting.pop()
  }
}
