// Reads a run's files, and holds their ranges and repeats to the limits.
//
// Writing out a `for` line can take seconds, which would hold back a later line's "too many". So
// those lines are only counted at first. If there were any, the files are read again at the end.
import scan { ParseError }
import ./arithmetic { Value }
import ./description { Description }
import ./for_ranges { for_each_combination, with_values }
import ./integers { Integer }
import ./parse { BadFile, FactLine, parse_file, write_out_file }
import ./quotas { Quota }
import ./scope { Scope }

pub type Tally {
  draft: Scope,  // has all that's been read, except the facts of `for` lines
  has_for_lines: Bool = false,
  values: Quota = Quota { counted: :values },
  steps: Quota = Quota { counted: :steps },
  files: List<(Text, Text)> = [],
}

type TooMany { error: ParseError }

pub fn Tally.new(address_type: Integer) -> Tally { Tally { draft: Scope.new(address_type) } }

pub fn Tally.add_file(edit self, file: Str, take text: Text) {
  @files.push((file, text))
  parse_file(edit @draft, file, @files[@files.size - 1].1, (line, edit description) => {
    // This comes first, since counting can stop at a mistake that isn't the line's first.
    if not line.ranges.is_empty() { @has_for_lines = true }
    count(line, edit @values, edit @steps)
    if line.ranges.is_empty() { line.write_out(edit description) }
  }) catch failure {
    match failure {
      TooMany { error } => fail BadFile { file, error }
      ParseError(error) => {
        // A line that was only counted may have an earlier mistake.
        if @has_for_lines { _ = @write_out() }
        fail BadFile { file, error }
      }
    }
  }
}

pub fn Tally.finish(take self) -> Description {
  if @has_for_lines { @write_out() } else { @draft.description }
}

fn Tally.write_out(self) -> Description {
  var scope = Scope.new(@draft.description.layouts.address_type)
  for (file, text) in @files { write_out_file(edit scope, file, text) }
  scope.description
}

fn count(line: FactLine, edit values: Quota, edit steps: Quota) {
  repeats = line.chain.repeats()
  if line.ranges.is_empty() and repeats.is_empty() { return }

  for_each_combination(
    line.ranges,
    on_start: (range, value_count, variables) => {
      charge(edit values, value_count, line, range.low.start, variables)
    },
    action: variables => for repeat in repeats {
      step_count = i128(repeat.times(variables)) * repeat.moves.size
      charge(edit steps, step_count, line, repeat.count.start, variables)
    },
  )
}

// `at` is the place in the file to blame if it's too many.
fn charge(edit quota: Quota, amount: i128, line: FactLine, at: Size, variables: [Value]) {
  quota.spend(amount) catch exceeded {
    message = with_values(exceeded.message(), line.ranges, variables)
    fail TooMany { error: line.input.error_at(at, message) }
  }
}
