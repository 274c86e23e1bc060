// A model for tests. It draws input that uses constants, expressions, ranges and repeats, and also
// writes its facts out in order. It calls none of the program's code, and parses nothing.
import random { Rng }

pub data Sample {
  short: Text,
  long: Text,
  // how a conflict should show each line of `long` that's a fact, by its number
  shown: Map<Int, Text> = Map(),
}

const records = "union Tag \{ small: u8, large: i16 }\n"
  + "struct Node \{ key: i16, tag: Tag, next: *Node, kids: [2]*Node }\nlet head: *Node\n"

pub fn drawn(seed: Int) -> Sample {
  var drawer = Drawer { rng: random.new(seed) }
  count = 3 + drawer.rng.below(4)
  var sample = Sample {
    short: "{records}const N = {count + 1} - 1\nlet row: [2 * N]Node\n",
    long: "{records}let row: [{2 * count}]Node\n",
  }

  for _ in 0..1 + drawer.rng.below(3) {
    line = drawer.line()
    sample.short.add("{line.text()}\n")
    sample.write_out(line, Map.of_pairs([("N", count)]))
  }

  sample
}

// Turns the conflict that's shown for `long`, as standard input, into the one for `short`.
pub fn Sample.shortened(self, report: Str) -> Text {
  var text = ""
  for line in report.lines() {
    number = line.strip_prefix("  -:")?.cut(':').0.to_int()
    text.add(if number is some(known) { "  -:{@shown[known]}\n" } else { "{line}\n" })
  }

  text
}

// `values` has N, and then the variables that have a value so far.
fn Sample.write_out(edit self, line: Line, values: Map<Text, Int>) {
  if line.ranges.get(values.size - 1) is some((variable, low, high)) {
    (some(first), some(last)) =
      (low.value(values), high.value(values)) else return @long.add("a mistake\n")
    for value in first..=last {
      var more = values
      more[variable] = value
      @write_out(line, more)
    }
  } else {
    @long.add("{written_out(line.fact, values) else "a mistake"}\n")
    named = values.map((name, value) => "{name} = {value}")[1..].join(", ")
    suffix = if named.is_empty() { "" } else { " ({named})" }
    @shown[@long.count("\n")] = "{@short.count("\n")}: {line.text()}{suffix}"
  }
}

type Line { ranges: List<(Text, Term, Term)>, fact: List<Piece> }

fn Line.text(self) -> Text {
  ranges = @ranges.map(((variable, low, high)) => "{variable} in {low.text()}..{high.text()}")
  if ranges.is_empty() { text_of(@fact) } else { "for {ranges.join(", ")}: {text_of(@fact)}" }
}

type Piece =
  | words(Text)
  | number(Term)
  | terms(added: Term, subtracted: Term)
  | repeat(List<Piece>, count: Term)

fn text_of(pieces: [Piece]) -> Text {
  pieces
    .map(piece => match piece {
      :words(words) => words
      :number(term) => term.text()
      :terms(added, subtracted) => " - {subtracted.text(2)} + {added.text(2)}"
      :repeat([:words(step)], count) => "{step}\{{count.text()}}"
      :repeat(steps, count) => "({text_of(steps)})\{{count.text()}}"
    })
    .join("")
}

// Returns none for a mistake that can't be written out.
fn written_out(pieces: [Piece], values: Map<Text, Int>) -> Text? {
  var text = ""
  for piece in pieces {
    match piece {
      :words(words) => text.add(words)
      :number(term) => text.add("{try term.value(values)}")
      :terms(added, subtracted) => {
        sum = (try added.value(values)) - (try subtracted.value(values))
        text.add(if sum < 0 { " - {-sum}" } else { " + {sum}" })
      }
      :repeat(steps, count) => {
        times = try count.value(values)
        if times < 0 { return none }
        for _ in 0..times { text.add(try written_out(steps, values)) }
      }
    }
  }

  text
}

type Term = literal(Int) | name(Text) | negated(Term) | binary(Term, Text, Term)

// It has parentheses only where they're needed, beside an operator of this precedence.
fn Term.text(self, precedence: Int = 1) -> Text {
  match self {
    :literal(number) => "{number}"
    :name(name) => name
    :negated(inner) => "-{inner.text(3)}"
    :binary(left, symbol, right) => {
      own = if symbol is "+" | "-" { 1 } else { 2 }
      bare = "{left.text(own)} {symbol} {right.text(own + 1)}"
      if own < precedence { "({bare})" } else { bare }
    }
  }
}

fn Term.value(self, values: Map<Text, Int>) -> Int? {
  match self {
    :literal(number) => number
    :name(name) => values[name]
    :negated(inner) => -(try inner.value(values))
    :binary(left, symbol, right) => combine(try left.value(values), symbol, try right.value(values))
  }
}

fn combine(left: Int, symbol: Str, right: Int) -> Int? {
  if symbol == "+" { return left + right }
  if symbol == "-" { return left - right }
  if symbol == "*" { return left * right }
  if right <= 0 { return none }

  var quotient = -left.abs()
  while (quotient + 1) * right <= left { quotient += 1 }
  if symbol == "/" { quotient } else { left - quotient * right }
}

type Drawer { rng: Rng, names: List<Text> = [] }

fn Drawer.one_of(edit self, choices: [Str]) -> Text { choices[@rng.below(choices.size)] }

fn Drawer.term(edit self, depth: Int) -> Term {
  match @rng.below(if depth == 0 { 3 } else { 8 }) {
    0 => :literal(@rng.below(4))
    1 | 2 => :name(@names[@rng.below(@names.size)])
    3 => :negated(@term(depth - 1))
    4 => :binary(@term(depth - 1), @one_of(["/", "%"]), :literal(1 + @rng.below(4)))
    else => {
      symbol = if @rng.below(30) == 0 { "/" } else { @one_of(["+", "-", "*"]) }
      :binary(@term(depth - 1), symbol, @term(depth - 1))
    }
  }
}

// Returns a term that's from 0 up to `end`, except now and then.
fn Drawer.term_below(edit self, end: Int) -> Term {
  if @rng.below(20) == 0 { @term(1) } else { :binary(@term(2), "%", :literal(end)) }
}

fn Drawer.line(edit self) -> Line {
  @names = ["N"]
  var ranges = List<(Text, Term, Term)>()
  for variable in ["i", "for", "in"][..@rng.below(4)] {
    low = Term.binary(@term_below(4), "-", :literal(1))
    ranges.push((variable, low, @term_below(4)))
    @names.push(variable)
  }

  fact = if @rng.below(3) == 0 {
    @pointer() + [Piece.words(@one_of([" == ", " != "]))] + @pointer()
  } else {
    @number() + [Piece.words(@one_of([" == ", " != ", " < ", " >= "]))] + @number()
  }

  Line { ranges, fact }
}

fn Drawer.number(edit self) -> List<Piece> {
  if @rng.below(4) == 0 { return [:number(@term(3))] }
  var pieces = @node()
  pieces.push(:words(@one_of([".key", "->key", ".tag.small", ".tag.large"])))
  if @rng.below(2) == 0 { pieces.push(:terms(@term(2), @term(2))) }
  pieces
}

fn Drawer.pointer(edit self) -> List<Piece> {
  if @rng.below(8) == 0 { [:words("null")] } else { @node() + [Piece.words(".next")] }
}

// Returns a path to a node, or to a pointer to one.
fn Drawer.node(edit self) -> List<Piece> {
  var pieces: List<Piece> = [:words("head")]
  if @rng.below(2) == 0 {
    pieces = [:words("row["), :number(@term_below(6)), :words("]")]
  }

  for _ in 0..@rng.below(3) {
    var steps: List<Piece> = [:words(@one_of([".next", "->next"]))]
    if @rng.below(2) == 0 {
      steps.extend([:words(".kids["), :number(@term_below(2)), :words("]")])
    }

    pieces.push(:repeat(steps, @term_below(4)))
  }

  pieces
}
