fn texts(job: Str) -> List<Text> {
  var tokens = Tokens(job), found = List<Text>()
  while tokens.next.kind != :end_of_job { found.push(tokens.advance().text) }
  found
}

expect texts("3x(2.4@4L)") == ["3", "x", "(", "2.4", "@", "4", "L", ")"]
expect texts(" lift-height\t-2 ×") == ["lift-height", "-", "2", "×"]

test "a comment ends with its line" {
  expect texts("1 # café 2{each("\n", "\r\n", "\r")}# more\n3 # last") == ["1", "3"]
  expect texts("1 # note\u{2028}3") == ["1", "\u{2028}", "3"]
}

test "no kind of line break lets a comment hide what follows" {
  line_break = each("\u{b}", "\u{c}", "\u{85}", "\u{2028}", "\u{2029}")
  expect texts("1 # note{line_break}3") == ["1", line_break, "3"]
}

test "the end of the job is just after its last token" {
  var tokens = Tokens("12  # note\n")
  _ = tokens.advance()
  expect tokens.next.spot == Spot { start: 2, end: 2 }
}

test "any token can be named in a message" {
  expect Tokens("").next.description() == "the end of the job"
  expect Tokens("\u{1b}").next.description() == "the character U+001B"
  expect Tokens("a".repeat(99)).next.description() == "`{"a".repeat(30)}...`"
}

test "every character outside ASCII is named by its number, unless it stands for a bad byte" {
  for code in 0x80..=0x10ffff {
    c = Char.of(u32(code)) else continue
    if code is 0xfffd | 0x10fe80..=0x10feff { continue }
    expect Tokens("{c}").next.description() == "the character U+{code.hex(4).upper_ascii()}"
  }
}
