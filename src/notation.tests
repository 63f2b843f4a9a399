import ./answers { pointed }
import ./model { Millimetres, Small, in_metres }
import ./reference { Reading, Where }

// The run written out in full, or else the job's mistake.
fn read_back(job: Str) -> Text {
  run = read(job) catch mistake { return pointed(job, mistake) }
  var words = List<Text>()
  for bay in run.bays {
    from = if bay.lifts.lowest == 1 { "" } else { "{bay.lifts.lowest}-" }
    words.push("{bay.length.text().without_trailing_zeros()}@{from}{bay.lifts.top}")
    if bay.corner is some(corner) {
      words.push(if corner.turn == :left { "L" } else { "R" })
    }
  }

  if run.is_closed() { words.push("close") }
  words.join(" ")
}

test "bays, returns and close" {
  expect read_back("2.4@3 L 1.829@2 R 3@1") == "2.4@3 L 1.829@2 R 3@1"
  expect read_back("2.40 @ 3l.5@2 # back\nr CLOSE\n") == "2.4@3 L 0.5@2 R close"
  expect read_back("0.05@1 6.4@1000") == "0.05@1 6.4@1000"
}

test "settings and their defaults" {
  plain = read("2@1")
  expect plain.width == 1.2 and plain.lift_height == 2
  given = read("lift-height 1.5 Width 0.73 2@1")
  expect given.width == 0.73 and given.lift_height == 1.5
}

test "mistakes in settings" {
  expect read_back("width 1 width 1 2@1") == "width 1 [width] 1 2@1: `width` is already set"
  expect read_back("2@1 width 1").starts_with("2@1 [width] 1: `width` applies to the whole run")
  expect read_back("width 0 2@1").starts_with("width [0] 2@1: the width must be from 0.05 m")
  expect read_back("lift-height").starts_with("lift-height[]: expected the lift-height in metres")
}

test "the stock goes among the other settings, with its lengths in any order" {
  expect read("2@1").stock is none
  job = each("stock (3 6.4 .05) width 1 2@1", "width 1 STOCK(3.0 # short\n6.4 0.05)2@1")
  expect read(job).stock is some(stock) and stock.lengths == [3, 6.4, 0.05]
  expect read(job).width == 1
}

test "mistakes in the stock" {
  expect read_back("stock (3) stock (4) 2@1") == "stock (3) [stock] (4) 2@1: `stock` is already set"
  expect read_back("2@1 stock (3)").starts_with("2@1 [stock] (3): `stock` applies to the whole run")
  expect read_back("stock 3 2@1")
    == "stock [3] 2@1: expected `(` as in `stock (6.4 3 1.5)`, but found `3`"
  expect read_back("stock () 2@1")
    == "stock ([)] 2@1: expected a tube's length in metres, but found `)`"
  expect read_back("stock (3 1.5 3.0) 2.4@2")
    == "stock (3 1.5 [3.0]) 2.4@2: 3 m is already in the stock"

  wrong = each("0.049", "6.401")
  expect read_back("stock (3 {wrong})").starts_with("stock (3 [{wrong}]): a tube's length must be")
  expect read_back("stock (3.0001)").starts_with("stock ([3.0001]): expected a tube's length")
}

test "a stock whose `)` is left out doesn't take a length from the first bay" {
  wanted = "expected a tube's length in metres or `)`, but found"
  expect read_back("stock (3 1.5 3@2") == "stock (3 1.5 [3]@2: {wanted} the start of a bay"
  expect read_back("stock (3\n4x2@2") == "stock (3\n[4]x2@2: {wanted} the start of a repeat"
  expect read_back("stock (3 width 1 2@1") == "stock (3 [width] 1 2@1: {wanted} `width`"
  expect read_back("stock (3, 1.5) 2@1") == "stock (3[,] 1.5) 2@1: {wanted} `,`"
  expect read_back("stock (3") == "stock (3[]: {wanted} the end of the job"
}

test "a stock holds up to 20 lengths" {
  twenty = "stock ({List.filled_by(20, at => in_metres(1000 + at)).join(" ")}"
  expect read_back("{twenty}) 2@1") == "2@1"
  expect read_back("{twenty} 3) 2@1")
    == "{twenty} [3]) 2@1: the stock can't have more than 20 lengths"
  expect read_back("{twenty} 2@1") == "{twenty} [2]@1: expected `)`, but found the start of a bay"
  for ending in [") 2@1", " 3) 2@1", " 2@1"] {
    expect real_answer(twenty + ending) == reference_answer(twenty + ending)
  }
}

test "mistakes in a bay" {
  expect read_back("") == "[]: expected a bay, such as `2.4@3`, but found the end of the job"
  expect read_back("3 2.4@2") == "[3] 2.4@2: a bay needs a length, `@` and its lifts, as in `2.4@3`"
  expect read_back("2.4").starts_with("[2.4]: a bay needs")
  expect read_back("2,4@2")
    == "2[,]4@2: expected `@` as in `2.4@3`, or `x` as in `4x2.4@3`, but found `,`"
  expect read_back("2.4m@3").starts_with("2.4[m]@3: expected `@`")
  expect read_back("3×2@1").starts_with("3[×]2@1: expected `@`")
  expect read_back("2@0") == "2@[0]: the number of lifts must be at least 1"
  expect read_back("2@1.5") == "2@[1.5]: expected a whole number of lifts, but found `1.5`"
  expect read_back("2@1001") == "2@[1001]: a bay can't have more than 1,000 lifts"
  expect read_back("2@{"9".repeat(30)}").ends_with("]: that's far too many lifts")
  expect read_back("-2@1").starts_with("[-]2@1: expected a bay")
}

test "a bay can give a range of lifts wherever it's written" {
  expect read_back("2.4@3-5 2.4@1-5 2.4@4-4 2@1000-1000") == "2.4@3-5 2.4@5 2.4@4-4 2@1000-1000"
  expect read_back("2x2@2-4L 2x(3 @ 4 - 4) 1@2 # door\n-\n3") == "2@2-4 2@2-4 L 3@4-4 3@4-4 1@2-3"
}

test "each number of a range has the errors of a lone one" {
  (wrong, message) = each(
    ("0", "the number of lifts must be at least 1"),
    ("1.5", "expected a whole number of lifts, but found `1.5`"),
    ("1001", "a bay can't have more than 1,000 lifts"),
    ("9999999999999999999999", "that's far too many lifts"),
  )

  expect read_back("2@{wrong}-3") == "2@[{wrong}]-3: {message}"
  expect read_back("2@3-{wrong}") == "2@3-[{wrong}]: {message}"
  expect read_back("2@{wrong}-{wrong}") == "2@[{wrong}]-{wrong}: {message}"
}

test "a range needs exactly two numbers, and goes upward" {
  wanted = "expected a whole number of lifts, but found"
  expect read_back("2.4@-5") == "2.4@[-]5: {wanted} `-`"
  expect read_back("2.4@2-") == "2.4@2-[]: {wanted} the end of the job"
  expect read_back("2.4@2--3") == "2.4@2-[-]3: {wanted} `-`"
  expect read_back("2.4@2- 2@3") == "2.4@2- [2]@3: {wanted} the start of a bay"
  expect read_back("2.4@2- 3x2@3") == "2.4@2- [3]x2@3: {wanted} the start of a repeat"
  expect read_back("2.4@2-3-4").starts_with("2.4@2-3[-]4: expected a bay")
  expect read_back("2.4@2 3@4-3") == "2.4@2 3@[4]-3: a range of lifts goes upward, as in `3-4`"
}

test "a length that no tube could span" {
  length = each("0", "0.049", "6.401", "24", "2400")
  expect read_back("{length}@1")
    == "[{length}]@1: a bay's length must be from 0.05 m (a tube's thickness) to 6.4 m (the longest tube)"
}

test "a length that's too large gets the same words, however many digits it has" {
  job = each("N@1", "2xN@1", "width N 2@1", "lift-height N 2@1", "stock (N) 2@1", "stock (3 N) 2@1")
  (decimals, like) = each(
    ("", "2400"),
    (".", "2400"),
    (".5", "2400"),
    (".999", "2400"),
    (".125{"0".repeat(30)}", "2400"),
    (".0001", "2.4001"),
    (".{"9".repeat(30)}", "2.4001"),
    (".4.1", "2.4001"),
    ("..", "2.4001"),
  )

  // Only a number that's badly written is quoted, and this leaves the quote out.
  expected = read_back(job.replace("N", like)).cut_text(", but found").0
  for digits in 2..=60 {
    for whole in ["9".repeat(digits), "1".pad_end(digits, '0'), "7".pad_start(digits, '0')] {
      number = whole + decimals
      expect read_back(job.replace("N", number)).cut_text(", but found").0
        == expected.replace("[{like}]", "[{number}]")
    }
  }
}

test "a length is never rounded or guessed" {
  length = each("2.4001", "2.4.1", ".")
  expect read_back("{length}@1").starts_with("[{length}]@1: expected a bay's length in metres")
}

test "returns and close out of place" {
  expect read_back("L 2@1") == "[L] 2@1: a return needs a bay before it"
  expect read_back("2@1 L") == "2@1 [L]: a return needs a bay or `close` after it"
  expect read_back("2@1 L R 2@1") == "2@1 L [R] 2@1: two returns need a bay between them"
  expect read_back("2@1 close 2@1") == "2@1 close [2]@1: nothing may follow `close`"
  expect read_back("close").starts_with("[close]: expected a bay")
}

test "repeats" {
  expect read_back("1@1 3x2.4@2") == "1@1 2.4@2 2.4@2 2.4@2"
  expect read_back("2 X (2x2@1 3@2 L) 1x1@1") == "2@1 2@1 3@2 L 2@1 2@1 3@2 L 1@1"
  expect read_back("1@1 2x(L 2x(2@1 3@1))") == "1@1 L 2@1 3@1 2@1 3@1 L 2@1 3@1 2@1 3@1"
}

test "mistakes in a repeat" {
  expect read_back("0x2@1") == "[0]x2@1: the number of repeats must be at least 1"
  expect read_back("2.4x3@1") == "[2.4]x3@1: expected a whole number of repeats, but found `2.4`"
  expect read_back("2x L") == "2x [L]: expected a bay or `(` after `x`, but found `L`"
  expect read_back("1@1 2x()") == "1@1 2x[(]): there's nothing here to repeat"
  expect read_back("2x(2x(2@1)") == "2x[(]2x(2@1): this `(` needs a `)`"
  expect read_back("4x(2@1 L close)") == "4x[(]2@1 L close): this `(` needs a `)` before `close`"
  expect read_back("2@1)") == "2@1[)]: this `)` has no `(` before it"
  expect read_back("(2@1)x2").starts_with("[(]2@1)x2: brackets need a count before them")
  expect read_back("2@3x2").starts_with("2@3[x]2: expected a bay")
  expect read_back("1@1 2x(L 2@1 R) 1@1")
    == "1@1 2x([L] 2@1 R) 1@1: two returns need a bay between them"
}

test "a run is refused as soon as it's too long" {
  too_long = ": this takes the run past 100,000 bays and returns"
  expect read("100x(1000x2@1)").bays.size == 100_000
  expect read_back("100001x2@1") == "[100001]x2@1{too_long}"
  expect read_back("100000x2@1 L 2@1") == "100000x2@1 [L] 2@1{too_long}"
  expect read_back("{Int.max_value()}x(9x2@1)") == "[{Int.max_value()}]x(9x2@1){too_long}"
}

test "brackets nest to any depth" {
  expect read_back("1x(".repeat(5000) + "2@1" + ")".repeat(5000)) == "2@1"
}

fn place_of(spot: Spot) -> Where { Where { start: spot.start, end: spot.end } }

type Answer = run(Reading) | mistake(Where)

fn real_answer(job: Str) -> Answer {
  run = read(job) catch mistake { return :mistake(place_of(mistake.spot)) }
  var steps = List<(reference.Step, Where)>()
  for bay in run.bays {
    steps.push((:bay(bay.length.units, bay.lifts.lowest, bay.lifts.top), place_of(bay.spot)))
    if bay.corner is some(corner) {
      steps.push((if corner.turn == :left { :left } else { :right }, place_of(corner.spot)))
    }
  }

  if run.close is some(spot) { steps.push((:close, place_of(spot))) }
  stock = run.stock.map(given => (given.lengths.map(length => length.units), place_of(given.spot)))
  :run(Reading { width: run.width.units, lift_height: run.lift_height.units, stock, steps })
}

fn reference_answer(job: Str) -> Answer {
  :run(reference.read(job) catch place { return :mistake(place) })
}

type Piece =
  | bay(Millimetres, Small)
  | bays(Small, Millimetres)
  | ranged_bay(times: Small?, lowest: Small, count: Small)
  | left
  | right
  | open(Small)
  | shut

const max_depth = 4

// Writes a job whose brackets match and aren't empty, and whose returns each follow a bay.
fn words_for(pieces: [Piece]) -> List<Text> {
  var words: List<Text> = ["2", "@", "1"], depth = 0, may_turn = true
  for piece in pieces.first_items(30) {
    match piece {
      :bay(length, top) => words.extend([in_metres(length), "@", "{top}"])
      :bays(times, length) => words.extend(["{times}", "x", in_metres(length), "@", "2"])
      :ranged_bay(times, lowest, count) => {
        if times is some(number) { words.extend(["{number}", "x"]) }
        words.extend(["2.4", "@", "{lowest}", "-", "{lowest + count - 1}"])
      }
      :left => if may_turn { words.push("L") }
      :right => if may_turn { words.push("R") }
      :open(times) => if depth < max_depth {
        words.extend(["{times}", "x", "("])
        depth += 1
      }
      :shut => if depth > 0 and words[words.size - 1] != "(" {
        words.push(")")
        depth -= 1
      }
    }

    if piece is :left | :right { may_turn = false }
    if piece is :bay(_, _) | :bays(_, _) | :ranged_bay(_, _, _) { may_turn = true }
  }

  words + ["3", "@", "4"] + List.filled(depth, Text(")"))
}

const gaps = [" ", "\n", "\t ", "\r\n", " # 2@1 ) é\r"]

test "nested repeats are written out as the reference does" (pieces: List<Piece>, gap: u8) {
  ending = each("", " CLOSE")
  job = words_for(pieces).join(gaps[Int(gap) % gaps.size]) + ending
  expect real_answer(job) == reference_answer(job)
}

const stray_words = [
  "", "0", "1", "7", "1001", "100000", "0.049", "6.401", "1.5", "1.0005", "1.2.3", "@", "x", "X",
  "(", ")", "L", "r", "close", "width", "lift-height", "stock", "m", "-", "é", "#",
]

test "a wrong word is pointed to as the reference does" (
  pieces: List<Piece>,
  slips: List<(u8, u8, Bool)>,
) {
  var words: List<Text> = ["width", "1", "lift-height", "1.5"] + words_for(pieces) + ["close"]
  if each(false, true) { words = ["stock", "(", "1.5", "3", ")"] + words }
  for (position, choice, is_added) in slips.first_items(2) {
    index = Int(position) % words.size
    stray = stray_words[Int(choice) % stray_words.size]
    if is_added { words.insert(index, stray) } else { words[index] = stray }
  }

  job = words.join(each(" ", ""))
  expect real_answer(job) == reference_answer(job)
}

test "every job of five phrases or fewer is read as the reference does" {
  expect_all_as_referenced(["2@1", "L", "2x(", ")", "3x", "close", "width 1"])
  expect_all_as_referenced(["2@1", "stock", "stock (2", "(", ")", "2", "3", "width 1"])
  expect_all_as_referenced(["2@2", "2@", "-", "1", "3", "0", "3x", "L"])
}

fn expect_all_as_referenced(phrases: [Str]) {
  var jobs: List<Text> = [""]
  for _ in 0..5 {
    jobs = jobs.flat_map(job => phrases.map(phrase => "{job} {phrase}"))
    for job in jobs {
      expect (job, real_answer(job)) == (job, reference_answer(job))
    }
  }
}

test "an error doesn't ask for what's already there" {
  expect read_back("2x2x2@1") == "2x2[x]2@1: expected `@` as in `2.4@3`, but found `x`"
  expect read_back("2x(width 1 2@1)")
    == "2x([width] 1 2@1): `width` applies to the whole run, so it goes at the start of the job"
}

test "a stray word is told what could stand in its place" {
  bay = "expected a bay such as `2.4@3`"
  expect read_back("m") == "[m]: {bay}, but found `m`"
  expect read_back("2@1 m") == "2@1 [m]: {bay}, `L`, `R` or `close`, but found `m`"
  expect read_back("2@1 L m") == "2@1 L [m]: {bay} or `close`, but found `m`"
  expect read_back("2x(2@1 m)") == "2x(2@1 [m]): {bay}, `L` or `R`, but found `m`"
}

// Some ending makes this a job that the reference reads.
fn can_be_finished(start: Str) -> Bool {
  brackets = ")".repeat(max(0, start.count("(") - start.count(")")))
  ["", "2@1", "1", "1 2@1", "@1", "@1 2@1"].any(ending => {
    reference_answer("{start} {ending}{brackets}") is :run(_)
  })
}

// What a message says could have been written at its spot.
fn offered_by(message: Str) -> List<Text> {
  (wanted, some(_)) = message.cut_text(", but found") else return []
  pieces = wanted.split('`').list()
  var offers = List<Text>()
  for at in 1..pieces.size by 2 {
    is_context = pieces[at - 1].ends_with("as in ") or pieces[at - 1].ends_with("after ")
    if not is_context { offers.push(pieces[at]) }
  }

  offers
}

test "whatever an error says it expected can be written at its spot" {
  phrases = ["2@1", "2@1-", "2", "2.4", "L", "2x(", ")", "3x", "close", "width", "width 1"]
  var starts: List<Text> = [""], offers_tried = Set<Text>(), refused = List<Text>()
  for _ in 0..5 {
    for start in starts {
      for stray in ["?", "x", " ?"] {
        job = start + stray
        _ = read(job) catch mistake {
          for offer in offered_by(mistake.message) {
            offers_tried.add(offer)
            mended = "{job[..mistake.spot.start]} {offer}"
            if not can_be_finished(mended) { refused.push(mended) }
          }
        }
      }
    }

    starts = starts.flat_map(start => phrases.map(phrase => "{start} {phrase}"))
    starts.retain(start => can_be_finished(start))
  }

  expect refused.first_items(8) == []
  expect offers_tried == Set.of(["2.4@3", "@", "x", "(", "L", "R", "close"].map(word => Text(word)))
}

test "whatever an error in the stock says it expected can be written at its spot" {
  twenty = List.filled_by(20, at => in_metres(1000 + at)).join(" ")
  (start, offers) =
    each(("stock", "("), ("stock (", ""), ("stock (3", ")"), ("stock ({twenty}", ")"))

  expect read("{start} ?") fails Mistake { .. }
  _ = read("{start} ?") catch mistake { expect offered_by(mistake.message).join(" ") == offers }
}

test "a number that's left out isn't taken from the next bay" {
  lifts = "expected a whole number of lifts, but found the start of"
  expect read_back("2.4@ 2@3") == "2.4@ [2]@3: {lifts} a bay"
  expect read_back("2.4@\n3x1.8@2") == "2.4@\n[3]x1.8@2: {lifts} a repeat"
  expect read_back("width\n2.4@3")
    == "width\n[2.4]@3: expected the width in metres, but found the start of a bay"

  // Here the number is no closer to what follows it, so it's what follows that's wrong.
  expect read_back("2.4 @ 3 x 2").starts_with("2.4 @ 3 [x] 2: expected a bay")
  expect read_back("2.4@32@3").starts_with("2.4@32[@]3: expected a bay")
}

// Spaces the words as README.md does, with gaps between bays and none inside one.
fn spaced(words: [Text], gap: Str) -> List<Text> {
  List.filled_by(words.size, at => {
    is_attached = words[at] is "@" | "-" | "x" | "(" or words.get(at + 1) is some("@" | "-" | "x")
    if is_attached { words[at] } else { words[at] + gap }
  })
}

test "a number that's left out is reported where it should have been" (
  pieces: List<Piece>,
  gap: u8,
) {
  between = gaps[Int(gap) % gaps.size]
  words: List<Text> =
    ["width", "1", "lift-height", "1.5"] + words_for(pieces.first_items(8)) + ["close"]
  written = spaced(words, between)
  for at, word in words {
    if word.to_float() is none { continue }
    before = written[..at].join("") + written[at].trim_prefix(word)
    job = before + written[at + 1..].join("")
    place = Where { start: before.size, end: before.size + words[at + 1].size }
    expect (job, real_answer(job)) == (job, Answer.mistake(place))
  }
}
