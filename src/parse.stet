// Reads the lines of the input language, which README.md describes.
import scan { ParseError }
import ./description { Description, Fact }
import ./for_ranges { ForRange, for_each_combination, parse_ranges, with_values }
import ./parse_declarations { eat_declaration }
import ./parse_facts { Chain, parse_chain }
import ./resolve { Resolver }
import ./scope { Scope }
import ./tokens { Mistake, Tokens, expected_line_end }

pub data BadFile { file: Text, error: ParseError }

// A line that states facts, as it's written. It has no ranges unless it starts with `for`.
pub data FactLine {
  file: Str,
  input: read Tokens,  // stands at the line's end
  start: Size,
  ranges: [ForRange],
  chain: read Chain,
}

// Adds a file's declarations to the scope, and passes each other line to `on_facts`. The lines have
// to end with LF.
pub fn parse_file<E>(
  edit scope: Scope,
  file: Str,
  text: Str,
  on_facts: fn(FactLine, edit Description) fails Mistake | E,
) {
  var input = Tokens.new(text)
  input.eat_line_breaks()
  {
    while not input.is_at_end() {
      if not eat_declaration(edit input, edit scope) {
        start = input.offset()
        ranges = if input.eat_soft_keyword("for") {
          parse_ranges(edit input, edit scope)
        } else {
          []
        }

        chain = parse_chain(edit input, scope)
        scope.variables.clear()
        on_facts(FactLine { file, input, start, ranges, chain }, edit scope.description)
      }

      if not input.eat_line_breaks() and not input.is_at_end() {
        fail input.error(expected_line_end)
      }
    }
  } catch Mistake { at, message } {
    fail input.error_at(at, message)
  }
}

// Adds a file's declarations and all of its facts, with no limit on how many it stands for.
pub fn write_out_file(edit scope: Scope, file: Str, text: Str) {
  parse_file(
    edit scope,
    file,
    text,
    (line, edit description) => line.write_out(edit description),
  ) catch error {
    fail BadFile { file, error }
  }
}

// Adds a fact, or one for each combination of values if the line has ranges.
pub fn FactLine.write_out(self, edit description: Description) {
  written = @input.text_since(@start)
  for_each_combination(@ranges, on_start: (_, _, _) => {}, action: variables => {
    comparisons = Resolver { description, input: @input, variables }.comparisons(@chain)
    text = with_values(written, @ranges, variables)
    description.facts.push(Fact { file: @file, line: @input.line, text, comparisons })
  })
}
