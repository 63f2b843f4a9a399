import ./pointing { pointed }

// The run written out in full, or else the job's mistake.
fn outcome(job: Str) -> Text {
  run = read(job) catch mistake { return pointed(job, mistake) }
  var words = List<Text>()
  for bay in run.bays {
    words.push("{bay.length.text().without_trailing_zeros()}@{bay.lifts}")
    if bay.corner is some(corner) {
      words.push(if corner.turn == :left { "L" } else { "R" })
    }
  }

  if run.is_closed() { words.push("close") }
  words.join(" ")
}

test "bays, returns and close" {
  expect outcome("2.4@3 L 1.829@2 R 3@1") == "2.4@3 L 1.829@2 R 3@1"
  expect outcome("2.40 @ 3l.5@2 # back\nr CLOSE\n") == "2.4@3 L 0.5@2 R close"
  expect outcome("0.05@1 6.4@1000") == "0.05@1 6.4@1000"
}

test "settings and their defaults" {
  plain = read("2@1")
  expect plain.width == 1.2 and plain.lift_height == 2
  given = read("lift-height 1.5 Width 0.73 2@1")
  expect given.width == 0.73 and given.lift_height == 1.5
}

test "mistakes in settings" {
  expect outcome("width 1 width 1 2@1") == "width 1 [width] 1 2@1: `width` is already set"
  expect outcome("2@1 width 1").starts_with("2@1 [width] 1: `width` applies to the whole run")
  expect outcome("width 0 2@1").starts_with("width [0] 2@1: the width must be from 0.05 m")
  expect outcome("lift-height").starts_with("lift-height[]: expected the lift-height in metres")
}

test "mistakes in a bay" {
  expect outcome("") == "[]: expected a bay, such as `2.4@3`, but found the end of the job"
  expect outcome("3 2.4@2") == "[3] 2.4@2: a bay needs a length, `@` and its lifts, as in `2.4@3`"
  expect outcome("2,4@2").starts_with("[2],4@2: a bay needs")
  expect outcome("2@0") == "2@[0]: the number of lifts must be at least 1"
  expect outcome("2@1.5") == "2@[1.5]: expected a whole number of lifts, but found `1.5`"
  expect outcome("2@1001") == "2@[1001]: a bay can't have more than 1,000 lifts"
  expect outcome("2@{"9".repeat(30)}").ends_with("]: that's far too many lifts")
  expect outcome("-2@1").starts_with("[-]2@1: expected a bay")
}

test "a length that no tube could span" {
  length = each("0", "0.049", "6.401", "24", "2400")
  expect outcome("{length}@1")
    == "[{length}]@1: a bay's length must be from 0.05 m (a tube's thickness) to 6.4 m (the longest tube)"
}

test "a length is never rounded or guessed" {
  length = each("2.4001", "2.4.1", ".")
  expect outcome("{length}@1").starts_with("[{length}]@1: expected a bay's length in metres")
}

test "returns and close out of place" {
  expect outcome("L 2@1") == "[L] 2@1: a return needs a bay before it"
  expect outcome("2@1 L") == "2@1 [L]: a return needs a bay or `close` after it"
  expect outcome("2@1 L R 2@1") == "2@1 L [R] 2@1: two returns need a bay between them"
  expect outcome("2@1 close 2@1") == "2@1 close [2]@1: nothing may follow `close`"
  expect outcome("close").starts_with("[close]: expected a bay")
}
