import ./answers { mistake_or_ok }

test "open runs that can be built" {
  expect mistake_or_ok("2@1") == "ok"
  expect mistake_or_ok("2@1 L 2@1 R 2@1 R 1@1") == "ok"
  expect mistake_or_ok("3x0.05@1") == "ok"
}

test "a run closes either way round, at a corner or along a wall" {
  (turn, back) = each(("L", "R"), ("R", "L"))
  expect mistake_or_ok("2x(3x2.4@2 {turn} 1.8@1 {turn}) close") == "ok"
  expect mistake_or_ok("0.1@1 {turn} 3x(0.3@1 {turn}) 0.2@1 close") == "ok"

  // An L-shaped building. The corner bay in its inside corner takes 1.2 m of each wall.
  expect mistake_or_ok(
    "6@1 {turn} 3@1 {turn} 1.8@1 {back} 1.8@1 {turn} 3@1 {turn} 6@1 {turn} close"
  ) == "ok"
}

test "a run that doesn't close is told why" {
  expect mistake_or_ok("2@1 close")
    == "2@1 [close]: the run doesn't close: it has 0 L and 0 R, and going round takes exactly four more of one"
  expect mistake_or_ok("3x(2@1 R) 2@1 close").ends_with("it needs a last return, as in `R close`")
  expect mistake_or_ok("2.001@1 L 3x(2@1 L) close").contains("it ends 0.001 m ahead of its start")
  expect mistake_or_ok("2@1 L 2@1 L 2.5@1 L 3@1 L close")
    .contains("it ends 0.5 m behind and 1 m right of its start")
}

test "a run is told which side of its start it ends on" {
  // The second wall leads to the side that the run turns to, and the fourth leads back.
  (turn, inside, outside) = each(("L", "left", "right"), ("R", "right", "left"))
  three_walls = "4x2.4@3 {turn} 2x2.4@3 {turn} 4x2.4@3 {turn}"
  expect mistake_or_ok("{three_walls} 2.4@3 1.8@3 {turn} close")
    .contains("ends 0.6 m {inside} of its")
  expect mistake_or_ok("{three_walls} 2.4@3 3@3 {turn} close")
    .contains("ends 0.6 m {outside} of its")
}

test "a run can't cross itself" {
  expect mistake_or_ok("6@1 L 2@1 L 2@1 L 6@1") == "6@1 L 2@1 L 2@1 L [6@1]: bay 4 runs into bay 1"
  expect mistake_or_ok("6@1 L 2@1 L 2@1 L 1@1 R 1@1")
    == "6@1 L 2@1 L 2@1 L 1@1 [R] 1@1: the return after bay 4 runs into bay 1"
  expect mistake_or_ok("8x(2@1 L) close").ends_with("runs into bay 1")
}

test "nothing can pass under an open bay" {
  expect mistake_or_ok("6@3-5 L 2@1 L 2@1 L 6@1")
    == "6@3-5 L 2@1 L 2@1 L [6@1]: bay 4 runs into bay 1"
  expect mistake_or_ok("6@1 L 2@1 L 2@1 L 6@3-5")
    == "6@1 L 2@1 L 2@1 L [6@3-5]: bay 4 runs into bay 1"
}

test "a run that passes itself leaves room for the tubes" {
  expect mistake_or_ok("6@1 L 2@1 L 2@1 L 1.95@1") == "ok"
  expect mistake_or_ok("6@1 L 2@1 L 2@1 L {each("1.951", "2")}@1")
    .ends_with("bay 4 runs into bay 1")
}

test "a run needs the same room to pass itself, whichever way it faces" {
  // Between them, these bring the last bay in from each of the four sides.
  lead = each("", "6@1 L ", "6@1 R ")
  turn = each("L", "R")
  hook = "{lead}6@1 {turn} 2@1 {turn} 2@1 {turn}"
  expect mistake_or_ok("{hook} 1.95@1") == "ok"
  expect mistake_or_ok("{hook} 1.951@1").contains("[1.951@1]: bay")
}

test "a run that meets its start has to say so" {
  expect mistake_or_ok("3x(2@1 L) 2@1")
    == "3x(2@1 L) [2@1]: bay 4 runs into bay 1; if the run joins its start, end it with `L close`"
  expect mistake_or_ok("1@1 L 3x(2@1 L) 1@1").ends_with("end it with `close`")
  expect mistake_or_ok("3x(2.4@3 R) 2.4@3")
    == "3x(2.4@3 R) [2.4@3]: bay 4 runs into bay 1; if the run joins its start, end it with `R close`"
}

test "a run that goes round twice isn't told to close" {
  expect mistake_or_ok("7x(2.4@3 L) 2.4@3") == "7x([2.4@3] L) 2.4@3: bay 4 runs into bay 1"
  expect mistake_or_ok("1@1 7x(R 2@1) R 1@1").ends_with("runs into bay 1")
}

test "a closed run that goes round twice isn't told to add a last return" {
  expect mistake_or_ok("7x(2.4@3 L) 2.4@3 close")
    == "7x(2.4@3 L) 2.4@3 [close]: the run doesn't close: it has 7 L and 0 R, and going round takes exactly four more of one"
}

test "a last return is only offered if the run can have one more" {
  // These have 99,999 bays and returns, and then 100,000.
  three_walls = "2x(24999x2@1 L) 24999x2@1 L"
  expect mistake_or_ok("{three_walls} 24999x2@1").ends_with("end it with `L close`")
  full = "{three_walls} 24998x2@1 2x1@1"
  expect mistake_or_ok(full).ends_with("runs into bay 1")
  expect mistake_or_ok("{full} close").contains("it has 3 L and 0 R")

  // This has 100,000 too, but `close` by itself adds nothing to them.
  expect mistake_or_ok("24997x2@1 L 3x(24998x2@1 L) 5x0.4@1").ends_with("end it with `close`")
}

test "a bay is hit however far back it is" {
  hit = each(1, 256, 257, 512, 513, 599)
  expect mistake_or_ok("width 1 600x3@1 L 1@1 L {600 - hit}x3@1 1@1 L 2@1")
    .ends_with("runs into bay {hit}")
}

test "the room between two corners is measured square to the walls" {
  // The last bay ends just short of the first, and just to one side of it.
  expect mistake_or_ok("2@1 L 2@1 L 2.04@1 L 1.96@1").ends_with("bay 4 runs into bay 1")
  expect mistake_or_ok("2@1 L 2@1 L 2.05@1 L 1.96@1") == "ok"
  expect mistake_or_ok("2@1 L 2@1 L 2.04@1 L 1.95@1") == "ok"
}
