// The ranges of a `for` line, and the values that its variables take.
import ./arithmetic { Value }
import ./expressions { Expression, parse_expression }
import ./scope { Scope }
import ./tokens { Mistake, Tokens }

// Both ends are included, and can use the variables of earlier ranges.
pub data ForRange { variable: Text, low: Expression, high: Expression }

// Reads what's between `for` and the fact, and adds the variables to the scope.
pub fn parse_ranges(edit input: Tokens, edit scope: Scope) -> List<ForRange> {
  var ranges = List<ForRange>()
  loop {
    variable = scope.new_name(edit input, "a name for the variable")
    if not input.eat_keyword("in") { fail input.error("expected `in`") }
    low = parse_expression(edit input, scope)
    input.expect_token("..")
    high = parse_expression(edit input, scope)

    scope.variables[variable] = ranges.size
    ranges.push(ForRange { variable, low, high })
    if input.eat(":") { return ranges }
    if not input.eat(",") { fail input.error("expected `,` or `:`") }
  }
}

// Calls `action` with each combination of values, in order. Each time that a range starts, it calls
// `on_start` with how many values that has, and those of the earlier variables. A mistake gains the
// values that the variables had.
pub fn for_each_combination<E>(
  ranges: [ForRange],
  on_start: fn(ForRange, i128, [Value]) fails E,
  action: fn([Value]) fails Mistake | E,
) {
  var values = List<Value>(), highs = List<Value>()
  {
    loop {
      if ranges.get(values.size) is some(range) {
        low = range.low.value(values)
        high = range.high.value(values)
        if low <= high {
          on_start(range, high - low + 1, values)
          values.push(low)
          highs.push(high)
          continue
        }
      } else {
        action(values)
      }

      // Move on the last variable that has a value left. Those after it start again.
      while not values.is_empty() and values.last() == highs.last() {
        _ = values.pop()
        _ = highs.pop()
      }

      if values.is_empty() { return }
      values[values.size - 1] += 1
    }
  } catch Mistake { at, message } {
    fail Mistake { at, message: with_values(message, ranges, values) }
  }
}

// Adds any values to the end of a text, as in "a[i] != a[j] (i = 1, j = 3)".
pub fn with_values(take text: Text, ranges: [ForRange], values: [Value]) -> Text {
  for i, value in values {
    text.add(if i == 0 { " (" } else { ", " })
    text.add("{ranges[i].variable} = {value}")
  }

  if not values.is_empty() { text.add(")") }
  text
}
