// Reads the input language, which README.md describes.
import ./description { Description, Fact }
import ./layouts { Layouts }
import ./parse_declarations { eat_declaration }
import ./parse_facts { Chain, parse_chain }
import ./quotas { Quota }
import ./for_ranges { ForRange, for_each_combination, parse_ranges, with_values }
import ./resolve { Resolver }
import ./scope { Scope }
import ./tokens { Mistake, Tokens, expected_line_end }

// One reading of the input. If it's counting, it holds the input to its limits, and leaves out the
// facts of `for` lines.
pub type Pass {
  scope: Scope,
  is_counting: Bool,
  values: Quota,
  steps: Quota,
  pub readonly has_left_out_facts: Bool = false,
}

pub fn Pass.new(take layouts: Layouts, is_counting: Bool) -> Pass {
  Pass {
    scope: Scope { description: Description { layouts } },
    is_counting,
    values: Quota { counted: :values, is_lifted: not is_counting },
    steps: Quota { counted: :steps, is_lifted: not is_counting },
  }
}

pub fn Pass.has_too_many(self) -> Bool { @values.is_exceeded() or @steps.is_exceeded() }

pub fn Pass.into_description(take self) -> Description { @scope.description }

// Adds one file's statements. Its lines have to end with LF.
pub fn Pass.add_file(edit self, file: Str, text: Str) {
  var input = Tokens.new(text)
  input.eat_line_breaks()
  while not input.is_at_end() {
    @add_statement(edit input, file) catch Mistake { at, message } {
      fail input.error_at(at, message)
    }

    if not input.eat_line_breaks() and not input.is_at_end() { fail input.error(expected_line_end) }
  }
}

fn Pass.add_statement(edit self, edit input: Tokens, file: Str) {
  if not eat_declaration(edit input, edit @scope) { @add_facts(edit input, file) }
}

// Adds a fact, or one for each combination of values if the line has ranges.
fn Pass.add_facts(edit self, edit input: Tokens, file: Str) {
  start = input.offset()
  ranges = if input.eat_soft_keyword("for") { parse_ranges(edit input, edit @scope) } else { [] }
  chain = parse_chain(edit input, @scope)
  @scope.variables.clear()

  if @is_counting {
    @count(ranges, chain)
    if not ranges.is_empty() { return }
  }

  line = input.line
  written = input.text_since(start)
  edit description = @scope.description
  for_each_combination(ranges, edit @values, variables => {
    comparisons = Resolver { description, input, variables }.comparisons(chain)
    text = with_values(written, ranges, variables)
    description.facts.push(Fact { file, line, text, comparisons })
  })
}

fn Pass.count(edit self, ranges: [ForRange], chain: Chain) {
  repeats = chain.repeats()
  if ranges.is_empty() and repeats.is_empty() { return }

  // This comes first, since counting can stop at a mistake that isn't the line's first.
  if not ranges.is_empty() { @has_left_out_facts = true }
  edit steps = @steps
  for_each_combination(ranges, edit @values, variables => {
    for repeat in repeats {
      steps.spend(i128(repeat.times(variables)) * repeat.moves.size, repeat.count.start)
    }
  })
}
