import ./main { parts_list_for }
import ./notation

test "parts are grouped by size, largest first" {
  run = notation.read("width 1 lift-height 1.5 1@2 L 2.4@10")
  expect parts_list(run, parts.count(run), none) == """
    Open run of 2 bays and 1 return, 1 m wide, in 1.5 m lifts

    Qty  Part      Size
      6  standard  15 m (10 lifts)
      2  standard  3 m (2 lifts)
     20  ledger    2.4 m
     24  ledger    1 m
     32  transom   1 m

    Total: 8 standards, 44 ledgers, 32 transoms

    """
}

test "equal tubes in a standard are written together" {
  job = "width 0.8 STOCK(1 2 3 4) lift-height 1.5 1.8@6 R 1.801@4 0.8@1"
  expect parts_list_for(job) == """
    Open run of 3 bays and 1 return, 0.8 m wide, in 1.5 m lifts

    Qty  Part      Size            Each from
      6  standard  9 m (6 lifts)   2x4 + 1
      2  standard  6 m (4 lifts)   4 + 2
      2  standard  1.5 m (1 lift)  2
      8  ledger    1.801 m         3
     12  ledger    1.8 m           2
     14  ledger    0.8 m           1
     23  transom   0.8 m           1

    Total: 10 standards, 34 ledgers, 23 transoms

    Qty  Load
     14  tube 4 m
      8  tube 3 m
     16  tube 2 m
     43  tube 1 m
     10  base plate
     14  sleeve
    114  coupler

    Weight: 820 kg
    Not included: boards, braces, guardrails and ties

    """
}

test "a load with no joints has no row of sleeves" {
  job = "stock (6.4 1.5 3)\n2x2.8@3  # one tube to each standard\n"
  expect parts_list_for(job) == """
    Open run of 2 bays and 0 returns, 1.2 m wide, in 2 m lifts

    Qty  Part      Size           Each from
      6  standard  6 m (3 lifts)  6.4
     12  ledger    2.8 m          3
      9  transom   1.2 m          1.5

    Total: 6 standards, 12 ledgers, 9 transoms

    Qty  Load
      6  tube 6.4 m
     12  tube 3 m
      9  tube 1.5 m
      6  base plate
     42  coupler

    Weight: 435 kg
    Not included: boards, braces, guardrails and ties

    """
}

test "the weight is followed by what it leaves out" {
  expect parts_list_for("stock (6.4 3 1.5) 4x2.4@3") == """
    Open run of 4 bays and 0 returns, 1.2 m wide, in 2 m lifts

    Qty  Part      Size           Each from
     10  standard  6 m (3 lifts)  6.4
     24  ledger    2.4 m          3
     15  transom   1.2 m          1.5

    Total: 10 standards, 24 ledgers, 15 transoms

    Qty  Load
     10  tube 6.4 m
     24  tube 3 m
     15  tube 1.5 m
     10  base plate
     78  coupler

    Weight: 786 kg
    Not included: boards, braces, guardrails and ties

    """
}

// The place that's named, the line that's shown, and the underline.
fn shown(job: Str) -> List<Text> {
  _ = notation.read(job) catch mistake {
    text = explanation(mistake, "job", job)
    return text.lines().map(line => "{line.cut_text(": error: ").0}")
  }

  []
}

test "a mistake is underlined on its own line, however lines end" {
  ending = each("\n", "\r\n", "\r")
  expect shown(["# façade", "2@1", "2@1\t2.4@1.5 L", "2@1"].join(ending))
    == ["job:3:9", "  2@1 2.4@1.5 L", "          ^^^"]
}

test "what's missing is pointed to as well" {
  expect shown("2@\n# note\n") == ["job:1:3", "  2@", "    ^"]
  expect shown("") == ["job:1:1", "  ", "  ^"]
}

test "an odd character takes one caret, and can't control the terminal" {
  expect shown("2@1 é") == ["job:1:5", "  2@1 é", "      ^"]
  expect shown("\u{1b}[8m") == ["job:1:1", "  \u{fffd}[8m", "  ^"]
}

test "a long line is cut around the spot" {
  expect shown("2@1 ".repeat(100) + "oops" + " 2@1".repeat(100))
    == ["job:1:401", "  ...{"2@1 ".repeat(15)}oops{" 2@1".repeat(14)}...", "{" ".repeat(65)}^^^^"]
}

test "a line that just fits isn't cut, and an underline stops where the line is" {
  expect shown("2@1 ".repeat(15) + "o".repeat(each(60, 99)))[2] == " ".repeat(62) + "^".repeat(60)
  expect shown("2@1 ".repeat(15) + "o".repeat(60))[1] == "  {"2@1 ".repeat(15)}{"o".repeat(60)}"
}

test "a mistake after a comment on its own line is counted in characters" {
  // Only a line break that isn't LF or CR can end a comment partway along a line.
  expect shown("2@1 # café\u{c}3@1") == ["job:1:11", "  2@1 # café\u{fffd}3@1", "            ^"]
  expect shown("2@1 # 正面\u{2028}3@1") == ["job:1:9", "  2@1 # 正面\u{fffd}3@1", "            ^"]
}
