// Reads the notation, which README.md describes.
//
//     job     = setting* step+ "close"?
//     setting = ("width" | "lift-height") metres | "stock" "(" metres+ ")"
//     step    = bay | "L" | "R" | count "x" bay | count "x" "(" step+ ")"
//     bay     = metres "@" (lift "-")? lift
import ./scaffold { Bay, Lift, LiftRange, Metres, Mistake, Return, Run, Span, Spot, Stock, Turn }
import ./tokens { Token, Tokens }

pub fn read(job: Str) -> Run {
  var input = Tokens(job)
  Settings { width, lift_height, stock } = read_settings(edit input)
  steps = read_steps(edit input)
  if steps.is_empty() { fail input.next.unexpected("a bay, such as `2.4@3`") }
  close = read_close(edit input)

  bays = attach_returns(steps)
  if close is none and bays[bays.size - 1].corner is some(corner) {
    fail Mistake { spot: corner.spot, message: "a return needs a bay or `close` after it" }
  }

  Run { width, lift_height, stock, bays, close }
}

// Reads what's left after the steps, which has to be `close` or nothing.
fn read_close(edit input: Tokens) -> Spot? {
  last = input.advance()
  if input.next.kind != :end_of_job { fail input.next.mistake("nothing may follow `close`") }
  if last.reads("close") { last.spot } else { none }
}

table Setting | word: Str {
  width       | "width"
  lift_height | "lift-height"
  stock       | "stock"
}

fn setting_of(token: Token) -> Setting? {
  Setting.all.first_where(setting => token.reads(setting.word))
}

data Settings { width: Span = 1.2, lift_height: Span = 2, stock: Stock? = none }

fn read_settings(edit input: Tokens) -> Settings {
  var settings = Settings {}, given = List<Setting>()
  while setting_of(input.next) is some(setting) {
    name = input.advance()
    if given.has(setting) { fail name.mistake("`{name.text}` is already set") }
    given.push(setting)

    match setting {
      :width => settings.width = read_size(name, edit input)
      :lift_height => settings.lift_height = read_size(name, edit input)
      :stock => settings.stock = Stock { lengths: read_stock_lengths(edit input), spot: name.spot }
    }
  }

  settings
}

// Reads the metres after `width` or `lift-height`.
fn read_size(name: Token, edit input: Tokens) -> Span {
  what = "the {name.text.lower_ascii()}"
  read_span(value_after(name, edit input, "{what} in metres"), what)
}

fn read_stock_lengths(edit input: Tokens) -> List<Span> {
  var previous = input.advance(), lengths = List<Span>()
  if not previous.reads("(") { fail previous.unexpected("`(` as in `stock (6.4 3 1.5)`") }

  while lengths.is_empty() or not input.eat(")") {
    is_full = lengths.size == scaffold.max_stock_lengths
    wanted = if is_full {
      "`)`"
    } else if lengths.is_empty() {
      "a tube's length in metres"
    } else {
      "a tube's length in metres or `)`"
    }

    token = value_after(previous, edit input, wanted)
    if token.kind != :number { fail token.unexpected(wanted) }
    if is_full {
      fail token.mistake("the stock can't have more than {scaffold.max_stock_lengths} lengths")
    }

    length = read_span(token, "a tube's length")
    if lengths.has(length) {
      fail token.mistake("{scaffold.metres_text(length)} is already in the stock")
    }

    lengths.push(length)
    previous = token
  }

  lengths
}

fn turn_of(token: Token) -> Turn? { Turn.all.first_where(turn => token.reads(turn.letter)) }

// A repeat may begin with a return, so the bay before a return isn't known until every repeat is
// written out. Until then they're separate steps, and `attach_returns` makes Bays of them.
type Step = bay(length: Span, lifts: LiftRange, spot: Spot) | corner(Return)

// A repeat whose `)` hasn't come yet.
data Group { count: Token, times: Int, bracket: Token, first_step: Size }

// Writes out every repeat, and stops before `close` or the end of the job. Open brackets are kept
// in a list, and not by recursion, so that they can nest to any depth.
fn read_steps(edit input: Tokens) -> List<Step> {
  var steps = List<Step>(), groups = List<Group>()
  while input.next.kind != :end_of_job and not input.next.reads("close") {
    token = input.advance()
    read_step(token, edit input, edit steps, edit groups)
    if steps.size > scaffold.max_bays_and_returns { fail too_many_steps(token) }
  }

  if groups.last() is some(group) {
    before = if input.next.reads("close") { " before `close`" } else { "" }
    fail group.bracket.mistake("this `(` needs a `)`{before}")
  }

  steps
}

// Reads the return, `)`, repeat or bay that begins with this token.
fn read_step(token: Token, edit input: Tokens, edit steps: List<Step>, edit groups: List<Group>) {
  if turn_of(token) is some(turn) {
    steps.push(:corner(Return { turn, spot: token.spot }))
  } else if token.reads(")") {
    end_group(token, edit steps, edit groups)
  } else if token.kind != :number {
    fail out_of_place(token, steps, is_in_brackets: not groups.is_empty())
  } else if input.eat("x") {
    read_repeat(token, edit input, edit steps, edit groups)
  } else {
    steps.push(read_bay(token, edit input, is_repeated: false))
  }
}

// Reads what follows an `x`. A lone bay is repeated at once, and a group when its `)` comes.
fn read_repeat(count: Token, edit input: Tokens, edit steps: List<Step>, edit groups: List<Group>) {
  times = read_count(count, "repeats")
  first_step = steps.size
  token = input.advance()
  if token.reads("(") {
    groups.push(Group { count, times, bracket: token, first_step })
  } else if token.kind == :number {
    steps.push(read_bay(token, edit input, is_repeated: true))
    repeat(edit steps, first_step, times, count)
  } else {
    fail token.unexpected("a bay or `(` after `x`")
  }
}

fn end_group(bracket: Token, edit steps: List<Step>, edit groups: List<Group>) {
  group = groups.pop() else fail bracket.mistake("this `)` has no `(` before it")
  if steps.size == group.first_step { fail group.bracket.mistake("there's nothing here to repeat") }
  repeat(edit steps, group.first_step, group.times, group.count)
}

fn out_of_place(token: Token, steps: [Step], is_in_brackets: Bool) -> Mistake {
  if setting_of(token) is not none {
    token.mistake("`{token.text}` applies to the whole run, so it goes at the start of the job")
  } else if token.reads("(") {
    token.mistake("brackets need a count before them, as in `2x(2.4@3 L)`")
  } else {
    var wanted: List<Text> = ["a bay such as `2.4@3`"]
    if steps.last() is some(:bay(_, _, _)) { wanted.extend(["`L`", "`R`"]) }
    if not steps.is_empty() and not is_in_brackets { wanted.push("`close`") }
    token.unexpected(one_of(wanted))
  }
}

// Gives "a", "a or b" or "a, b or c".
fn one_of(choices: [Text]) -> Text {
  last = choices.size - 1
  if last == 0 { choices[0] } else { "{choices[..last].join(", ")} or {choices[last]}" }
}

// Makes the steps from `first` onward appear `times` times in all.
fn repeat(edit steps: List<Step>, first: Size, times: Int, count: Token) {
  require first < steps.size and times >= 1
  spec once = (old steps)[first..]
  claim succeeds == (first + times * once.size <= 100_000)
  claim if succeeds {
    steps.size == first + times * once.size
      and steps[..first] == (old steps)[..first]
      and every at in first..steps.size { steps[at] == once[(at - first) % once.size] }
  }

  period = steps.size - first
  room = scaffold.max_bays_and_returns - steps.size
  if times - 1 > room.floor_div(period) { fail too_many_steps(count) }
  for index in first..first + (times - 1) * period { steps.push(steps[index]) }
}

fn too_many_steps(token: Token) -> Mistake {
  limit = scaffold.max_bays_and_returns.with_commas()
  token.mistake("this takes the run past {limit} bays and returns")
}

fn read_bay(first: Token, edit input: Tokens, is_repeated: Bool) -> Step {
  sign = input.advance()
  if not sign.reads("@") {
    // In `2.4m@3` the fault is what touches the number, but in `3 2.4@2` it's the lone number.
    if first.touches(sign) {
      may_be_count = not is_repeated and not first.text.has('.')
      or_x = if may_be_count { ", or `x` as in `4x2.4@3`" } else { "" }
      fail sign.unexpected("`@` as in `2.4@3`{or_x}")
    }

    fail first.mistake("a bay needs a length, `@` and its lifts, as in `2.4@3`")
  }

  length = read_span(first, "a bay's length")
  (lifts, last) = read_lifts(sign, edit input)
  :bay(length, lifts, Spot { start: first.spot.start, end: last.spot.end })
}

// Reads the `5` or the `3-5` after a bay's `@`, and gives its last token too.
fn read_lifts(sign: Token, edit input: Tokens) -> (LiftRange, Token) {
  (lift, first) = lift_after(sign, edit input)
  if not input.next.reads("-") { return (LiftRange { lowest: 1, top: lift }, first) }

  dash = input.advance()
  (top, last) = lift_after(dash, edit input)
  if lift > top {
    fail first.mistake("a range of lifts goes upward, as in `{top}-{lift}`")
  }

  (LiftRange { lowest: lift, top }, last)
}

fn lift_after(before: Token, edit input: Tokens) -> (Lift, Token) {
  token = value_after(before, edit input, "a whole number of lifts")
  lift = Lift.of(read_count(token, "lifts"))
    else fail token.mistake("a bay can't have more than {scaffold.max_lifts.with_commas()} lifts")
  (lift, token)
}

// A number belongs with what it touches, so in `2.4@ 2@3` the first bay has no lifts.
fn value_after(before: Token, edit input: Tokens, wanted: Str) -> Token {
  value = input.advance()
  if value.kind == :number and not before.touches(value) and value.touches(input.next) {
    if input.next.reads("@") {
      fail value.mistake("expected {wanted}, but found the start of a bay")
    }

    if input.next.reads("x") {
      fail value.mistake("expected {wanted}, but found the start of a repeat")
    }
  }

  value
}

fn read_span(token: Token, name: Str) -> Span {
  if Metres.read(token.text) is some(metres) and Span.of(metres) is some(span) { return span }
  if not is_written_as_length(token) {
    fail token.unexpected("{name} in metres, with up to 3 decimals")
  }

  shortest = scaffold.metres_text(scaffold.tube_thickness)
  longest = scaffold.metres_text(scaffold.longest_tube)
  fail token.mistake(
    "{name} must be from {shortest} (a tube's thickness) to {longest} (the longest tube)"
  )
}

// Only the decimals are read, since the whole number may be too large for Metres.
fn is_written_as_length(token: Token) -> Bool {
  decimals = token.text.cut('.').1 else ""
  token.kind == :number and token.text != "." and Metres.read("0.{decimals}") is not none
}

fn read_count(token: Token, things: Str) -> Int {
  if token.kind != :number or token.text.has('.') {
    fail token.unexpected("a whole number of {things}")
  }

  count = token.text.to_int() else fail token.mistake("that's far too many {things}")
  if count < 1 {
    fail token.mistake("the number of {things} must be at least 1")
  }

  count
}

fn attach_returns(steps: [Step]) -> List<Bay> {
  // No bay or return is lost, added or moved.
  claim if succeeds { result.flat_map(bay => steps_of(bay)) == steps }

  var bays = List<Bay>()
  for at, step in steps {
    invariant bays.flat_map(bay => steps_of(bay)) == steps[..at]

    match step {
      :bay(length, lifts, spot) => bays.push(Bay { length, lifts, corner: none, spot })
      :corner(corner) => {
        spot = corner.spot
        edit before = bays.last()
          else fail Mistake { spot, message: "a return needs a bay before it" }
        if before.corner is not none {
          fail Mistake { spot, message: "two returns need a bay between them" }
        }

        before.corner = corner
      }
    }
  }

  bays
}

spec fn steps_of(bay: Bay) -> [Step] {
  alone = Step.bay(bay.length, bay.lifts, bay.spot)
  if bay.corner is some(corner) { [alone, Step.corner(corner)] } else { [alone] }
}
