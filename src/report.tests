import ./notation

test "parts are grouped by size, largest first" {
  run = notation.read("width 1 lift-height 1.5 1@2 L 2.4@10")
  expect parts_list(run, parts.count(run), none) == """
    Open run of 2 bays and 1 return, 1 m wide, in 1.5 m lifts

    Qty  Part      Size
      6  standard  15 m (10 lifts)
      2  standard  3 m (2 lifts)
     20  ledger    2.4 m
     24  ledger    1 m
     32  transom   1 m

    Total: 8 standards, 44 ledgers, 32 transoms

    """
}

// The place that's named, the line that's shown, and the underline.
fn shown(job: Str) -> List<Text> {
  _ = notation.read(job) catch mistake {
    text = explanation(mistake, "job", job)
    return text.lines().map(line => "{line.cut_text(": error: ").0}")
  }

  []
}

test "a mistake is underlined on its own line, however lines end" {
  ending = each("\n", "\r\n", "\r")
  expect shown(["# façade", "2@1", "2@1\t2.4@1.5 L", "2@1"].join(ending))
    == ["job:3:9", "  2@1 2.4@1.5 L", "          ^^^"]
}

test "what's missing is pointed to as well" {
  expect shown("2@\n# note\n") == ["job:1:3", "  2@", "    ^"]
  expect shown("") == ["job:1:1", "  ", "  ^"]
}

test "an odd character takes one caret, and can't control the terminal" {
  expect shown("2@1 é") == ["job:1:5", "  2@1 é", "      ^"]
  expect shown("\u{1b}[8m") == ["job:1:1", "  \u{fffd}[8m", "  ^"]
}

test "a long line is cut around the spot" {
  expect shown("2@1 ".repeat(100) + "oops" + " 2@1".repeat(100))
    == ["job:1:401", "  ...{"2@1 ".repeat(15)}oops{" 2@1".repeat(14)}...", "{" ".repeat(65)}^^^^"]
}

test "a line that just fits isn't cut, and an underline stops where the line is" {
  expect shown("2@1 ".repeat(15) + "o".repeat(each(60, 99)))[2] == " ".repeat(62) + "^".repeat(60)
  expect shown("2@1 ".repeat(15) + "o".repeat(60))[1] == "  {"2@1 ".repeat(15)}{"o".repeat(60)}"
}

test "a mistake after a comment on its own line is counted in characters" {
  // Only a line break that isn't LF or CR can end a comment partway along a line.
  expect shown("2@1 # café\u{c}3@1") == ["job:1:11", "  2@1 # café\u{fffd}3@1", "            ^"]
  expect shown("2@1 # 正面\u{2028}3@1") == ["job:1:9", "  2@1 # 正面\u{fffd}3@1", "            ^"]
}
