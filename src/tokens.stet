// Reads the words, numbers and punctuation of an input file. A line break ends a statement, so it's
// only skipped on request.
import scan { ParseError }

const blanks = ascii_set(" \t")
const word_bytes = ascii_set_where(c => c is 'a'..='z' | 'A'..='Z' | '0'..='9' | '_')

pub const expected_line_end = "expected the end of the line"

// A mistake in something that has already been read. `at` is its offset in the text.
pub data Mistake { at: Size, message: Text }

// It always stands at a token, a line break or the end of the text.
pub type Tokens { scanner: scan.Scanner, pub readonly line: Int = 1 }

pub fn Tokens.new(text: Str) -> Tokens {
  var tokens = Tokens { scanner: scan.new(text) }
  _ = tokens.eat("\u{feff}")
  tokens.skip_blanks()
  tokens
}

inline fn Tokens.skip_blanks(edit self) {
  if @next_byte() is some(' ' | '\t' | '#') { @skip_blanks_and_comment() }
}

fn Tokens.skip_blanks_and_comment(edit self) {
  @scanner.skip_while(blanks)
  if @scanner.eat("#") { _ = @scanner.eat_until('\n') }
}

pub fn Tokens.offset(self) -> Size { @scanner.offset() }
pub fn Tokens.is_at_end(self) -> Bool { @scanner.is_at_end() }
pub fn Tokens.is_at_digit(self) -> Bool { @scanner.peek_byte() is some('0'..='9') }

pub fn Tokens.is_at_name(self) -> Bool {
  @next_byte() is some(byte) and word_bytes.has(byte) and not byte.is_digit()
}

pub fn Tokens.next_byte(self) -> u8? { @scanner.peek_byte() }
pub fn Tokens.next_word(self) -> Str { @scanner.rest[..@scanner.rest.skip(0, word_bytes)] }
pub fn Tokens.error(self, message: Str) -> ParseError { @scanner.error(message) }

pub fn Tokens.error_at(self, offset: Size, message: Str) -> ParseError {
  @scanner.error_at(offset, message)
}

// Returns what has been read of this line since `start`, without its comment.
pub fn Tokens.text_since(self, start: Size) -> Str { @text_between(start, @offset()) }

pub fn Tokens.text_between(self, start: Size, end: Size) -> Str {
  @scanner.text[start..end].cut('#').0.trim()
}

pub inline fn Tokens.eat(edit self, punctuation: Str) -> Bool {
  if @next_byte() != punctuation[0] or not @scanner.eat(punctuation) { return false }
  @skip_blanks()
  true
}

pub fn Tokens.expect_token(edit self, punctuation: Str) {
  if not @eat(punctuation) { fail @error("expected `{punctuation}`") }
}

// Returns whether there were any.
pub fn Tokens.eat_line_breaks(edit self) -> ignorable Bool {
  start = @offset()
  while @eat("\n") { @line += 1 }
  @offset() > start
}

inline fn Tokens.is_at_word(self, word: Str) -> Bool {
  @scanner.rest.starts_with(word) and @next_word().size == word.size
}

pub inline fn Tokens.eat_keyword(edit self, keyword: Str) -> Bool {
  @is_at_word(keyword) and @eat(keyword)
}

// Eats a word that's only a keyword if another word follows, and can otherwise be a name.
pub inline fn Tokens.eat_soft_keyword(edit self, keyword: Str) -> Bool {
  if not @is_at_word(keyword) { return false }
  var ahead = copy self
  ahead.eat(keyword) and not ahead.next_word().is_empty() and @eat(keyword)
}

// `purpose` completes the error message "expected …".
pub fn Tokens.name(edit self, purpose: Str) -> Str {
  if @is_at_digit() { fail @error("expected {purpose}") }
  word = @scanner.eat_while(word_bytes)
  if word.is_empty() { fail @error("expected {purpose}") }
  @skip_blanks()
  word
}

pub fn Tokens.number(edit self) -> u64 {
  start = @offset()
  value = parse_number(@scanner.eat_while(word_bytes))
    else fail @error_at(start, "expected a number of at most 64 bits")
  @skip_blanks()
  value
}

// Reads a number that's decimal, hexadecimal (0x) or binary (0b). `_` may separate its digits.
pub fn parse_number(text: Str) -> u64? {
  if text.get(0) is not some('0'..='9') { return none }
  radix = if text.starts_with("0x") { 16 } else if text.starts_with("0b") { 2 } else { 10 }
  digits = text.bytes[if radix == 10 { 0 } else { 2 }..]
  if digits.all(byte => byte == '_') { return none }

  var value = u64(0)
  for digit in digits {
    if digit == '_' { continue }
    value = try (try value.checked_mul(u64(radix))).checked_add(u64(try digit.to_digit(radix)))
  }

  value
}

test "numbers in each base, up to 64 bits" {
  expect parse_number("1_000") == 1000 and parse_number("010") == 10
  expect parse_number("0b101") == 5 and parse_number("0xFf") == 255
  expect parse_number("18446744073709551615") == 0xffff_ffff_ffff_ffff
  for bad in ["", "_1", "0x", "0x_", "0b2", "12a", "-1", "18446744073709551616"] {
    expect parse_number(bad) is none
  }
}

test "blanks and comments are skipped, but line breaks aren't" {
  var tokens = Tokens.new("  letter = 7 # seven\r\n\n# more\nlet")
  expect not tokens.eat_keyword("let")
  expect tokens.name("a name") == "letter" and tokens.eat("=") and tokens.number() == 7
  expect tokens.text_since(0) == "letter = 7"
  expect tokens.name("a name") fails ParseError { line: 1, .. }
  expect tokens.eat_line_breaks() and tokens.eat_keyword("let") and tokens.is_at_end()
}
