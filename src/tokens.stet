// Splits a job into numbers, words and signs, and leaves out its spaces and comments.
import scan
import system
import ./scaffold { Mistake, Spot }

pub type Kind = number | word | sign | end_of_job

pub data Token { kind: Kind, text: Text, spot: Spot }

// The notation's words may be written in either case.
pub fn Token.reads(self, text: Str) -> Bool { @text.equals_no_case_ascii(text) }

// Not even a space comes between them.
pub fn Token.touches(self, next: Token) -> Bool {
  next.kind != :end_of_job and next.spot.start == @spot.end
}

pub fn Token.mistake(self, message: Str) -> Mistake { Mistake { spot: @spot, message } }

pub fn Token.unexpected(self, wanted: Str) -> Mistake {
  @mistake("expected {wanted}, but found {@description()}")
}

const max_quoted_bytes = 30

fn Token.description(self) -> Text {
  first = @text.chars.first() else return "the end of the job"
  if @is_bad_byte() { return "a byte that isn't UTF-8" }
  if first is not '!'..='~' { return "the character U+{Int(first).hex(4).upper_ascii()}" }
  if @text.size > max_quoted_bytes { return "`{@text.first_bytes(max_quoted_bytes)}...`" }
  "`{@text}`"
}

// Such a byte comes from a file as U+FFFD, and from an argument as a private-use character.
fn Token.is_bad_byte(self) -> Bool {
  @text == "\u{fffd}" or system.raw_name_bytes(@text).utf8() is none
}

pub type Tokens { scanner: scan.Scanner, pub readonly next: Token }

pub fn Tokens.new(job: Str) -> Tokens {
  var scanner = scan.new(job)
  next = read_token(edit scanner)
  Tokens { scanner, next }
}

pub fn Tokens.advance(edit self) -> Token {
  following = read_token(edit @scanner)
  replace(edit @next, following)
}

pub fn Tokens.eat(edit self, text: Str) -> Bool {
  if not @next.reads(text) { return false }
  _ = @advance()
  true
}

const spaces = ascii_set(" \t\r\n")
const number_bytes = ascii_set("0123456789.")
const word_bytes = ascii_set_where(c => c is 'a'..='z' | 'A'..='Z' | '-')

fn read_token(edit scanner: scan.Scanner) -> Token {
  previous_end = scanner.offset()
  skip_spaces_and_comments(edit scanner)
  start = scanner.offset()

  // What's missing at the end belongs just after the last token, and not below the last comment.
  first = scanner.peek_byte() else return Token {
    kind: :end_of_job,
    text: "",
    spot: Spot { start: previous_end, end: previous_end },
  }

  kind: Kind = if number_bytes.has(first) {
    scanner.skip_while(number_bytes)
    :number
  } else if first.is_letter() {
    scanner.skip_while(word_bytes)
    :word
  } else {
    _ = scanner.next()
    :sign
  }

  Token { kind, text: scanner.text_since(start), spot: Spot { start, end: scanner.offset() } }
}

fn skip_spaces_and_comments(edit scanner: scan.Scanner) {
  scanner.skip_while(spaces)
  while scanner.eat("#") {
    _ = scanner.eat_chars_while(c => not is_line_break(c))
    scanner.skip_while(spaces)
  }
}

// Anything that an editor may show as a new line ends a comment, or the comment would hide bays.
fn is_line_break(c: Char) -> Bool { Int(c) is 0x0a..=0x0d | 0x85 | 0x2028 | 0x2029 }
