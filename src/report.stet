// Writes what the scaffolder reads: a parts list, or a mistake with its place in the job.
import printf
import unicode
import ./load { Load }
import ./parts { Parts }
import ./scaffold { Metres, Mistake, Run, Spot, metres_text, number_text }
import ./stacks { Tubes }
import ./yard { Makeup }

// The heading and the totals say how the job was understood, so that a slip is easier to see.
pub fn parts_list(run: Run, counted: Parts, load: Load?) -> Text {
  items = items_of(counted)
  var rows = List.filled(1 + items.size, List<Text>())
  add_column(edit rows, "Qty", items, item => "{item.quantity}")
  add_column(edit rows, "Part", items, item => part_name(item.part))
  add_column(edit rows, "Size", items, item => size_text(item.part, run))

  var load_section = ""
  if load is some(loaded) {
    add_column(edit rows, "Each from", items, item => tubes_text(item.part, loaded.makeup))
    load_section = "\n{load_list(loaded)}"
  }

  "{heading(run)}\n\n{unicode.format_table(rows, [:right])}\n{totals(counted)}\n{load_section}"
}

type Part = standard(top: Int) | ledger(length: Metres) | transom

// One row of the parts list.
data Item { quantity: Int, part: Part }

fn items_of(counted: Parts) -> List<Item> {
  standards = largest_first(counted.standards)
    .map(((top, quantity)) => Item { quantity, part: :standard(top) })
  ledgers = largest_first(counted.ledgers)
    .map(((length, quantity)) => Item { quantity, part: :ledger(length) })
  standards + ledgers + [Item { quantity: counted.transoms, part: :transom }]
}

fn part_name(part: Part) -> Text {
  match part {
    :standard(_) => "standard"
    :ledger(_) => "ledger"
    :transom => "transom"
  }
}

fn size_text(part: Part, run: Run) -> Text {
  match part {
    :standard(top) => "{metres_text(run.lift_height * top)} ({top.with_noun("lift", "lifts")})"
    :ledger(length) => metres_text(length)
    :transom => metres_text(run.width)
  }
}

fn tubes_text(part: Part, makeup: Makeup) -> Text {
  match part {
    :standard(top) => stack_text(makeup.stack(top))
    :ledger(length) => number_text(makeup.ledger(length))
    :transom => number_text(makeup.transom)
  }
}

// The first row gets the title, and each item has a row below that.
fn add_column(edit rows: [List<Text>], title: Str, items: [Item], cell: fn(Item) -> Text) {
  rows[0].push(title)
  for at, item in items { rows[1 + at].push(cell(item)) }
}

fn load_list(load: Load) -> Text {
  var rows: List<List<Text>> = [["Qty", "Load"]]
  for (length, quantity) in largest_first(load.tubes) {
    rows.push(["{quantity}", "tube {metres_text(length)}"])
  }

  rows.push(["{load.base_plates}", "base plate"])
  if load.sleeves > 0 { rows.push(["{load.sleeves}", "sleeve"]) }
  rows.push(["{load.couplers}", "coupler"])
  weight = "Weight: {load.kilograms()} kg\nNot included: boards, braces, guardrails and ties\n"
  "{unicode.format_table(rows, [:right])}\n{weight}"
}

fn largest_first<K: Key + Ordered + Copy>(quantities: Map<K, Int>) -> List<(K, Int)> {
  quantities.map((size, quantity) => (size, quantity)).sorted().reversed()
}

// Gives "2x4 + 1".
fn stack_text(tubes: Tubes) -> Text {
  largest_first(tubes)
    .map(((length, quantity)) => {
      if quantity == 1 { number_text(length) } else { "{quantity}x{number_text(length)}" }
    })
    .join(" + ")
}

fn heading(run: Run) -> Text {
  shape = if run.is_closed() { "Closed" } else { "Open" }
  bays = run.bays.size.with_noun("bay", "bays")
  returns = run.return_count().with_noun("return", "returns")
  sizes = "{metres_text(run.width)} wide, in {metres_text(run.lift_height)} lifts"
  "{shape} run of {bays} and {returns}, {sizes}"
}

fn totals(counted: Parts) -> Text {
  standards = counted.standards.values().sum()
  ledgers = counted.ledgers.values().sum()
  "Total: {standards} standards, {ledgers} ledgers, {counted.transoms} transoms"
}

// Names the line and column, and then shows that line with the spot underlined.
pub fn explanation(mistake: Mistake, source_name: Str, job: Str) -> Text {
  // The mistake has to be one that was found in this job.
  require job.slice(mistake.spot.start, mistake.spot.end) is not none

  line = find_line(job, mistake.spot)
  excerpt = excerpt_of(line)
  lines = [
    "{source_name}:{line.number}:{line.spot_column()}: error: {mistake.message}",
    "  {excerpt.text()}",
    "  {excerpt.underline(mistake.spot)}",
  ]
  lines.map(text => printable(text)).join("\n")
}

// The line of the job where a spot starts, split at that point.
data Line { number: Int, before_spot: Str, from_spot: Str }

fn find_line(job: Str, spot: Spot) -> Line {
  earlier = job[..spot.start]
  line_ends = earlier.count("\n") + earlier.count("\r") - earlier.count("\r\n")
  Line {
    number: line_ends + 1,
    before_spot: after_last(after_last(earlier, '\n'), '\r'),
    from_spot: job[spot.start..].cut('\n').0.cut('\r').0,
  }
}

fn after_last(text: Str, line_end: u8) -> Str {
  if text.find_last(line_end) is some(at) { text[at + 1..] } else { text }
}

// A comment may come before the spot on its line, so a byte isn't always a column.
fn Line.spot_column(self) -> Int { @before_spot.char_count() + 1 }

// How much of a long line is shown on each side of a spot's start.
const context_bytes = 60

// As much of a line as is shown, with dots where it's cut.
data Excerpt { start_dots: Str, before_spot: Str, from_spot: Str, end_dots: Str }

fn excerpt_of(line: Line) -> Excerpt {
  Excerpt {
    start_dots: if line.before_spot.size > context_bytes { "..." } else { "" },
    before_spot: line.before_spot.last_bytes(context_bytes),
    from_spot: line.from_spot.first_bytes(context_bytes),
    end_dots: if line.from_spot.size > context_bytes { "..." } else { "" },
  }
}

fn Excerpt.text(self) -> Text { "{@start_dots}{@before_spot}{@from_spot}{@end_dots}" }

// It stops where the excerpt does, and an empty spot still gets one caret.
fn Excerpt.underline(self, spot: Spot) -> Text {
  indent = unicode.display_width(printable("{@start_dots}{@before_spot}"))
  marked = @from_spot.first_bytes(spot.end - spot.start)
  " ".repeat(indent) + "^".repeat(max(1, marked.char_count()))
}

fn printable(text: Str) -> Text { printf.replace_control_chars(text.replace("\t", " ")) }
