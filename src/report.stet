// Writes what the scaffolder reads: a parts list, or a mistake with its place in the job.
import printf
import unicode
import ./load { Load }
import ./parts { Parts }
import ./scaffold { Metres, Mistake, Run, Spot, metres_text, number_text }
import ./stacks { Tubes }
import ./yard { Makeup }

// The heading and the totals say how the job was understood, so that a slip is easier to see.
pub fn parts_list(run: Run, counted: Parts, load: Load?) -> Text {
  items = items_of(counted)
  var columns: List<Column> = [
    column("Qty", items, item => "{item.quantity}"),
    column("Part", items, item => part_name(item.part)),
    column("Size", items, item => size_text(item.part, run)),
  ]

  var load_section = ""
  if load is some(loaded) {
    columns.push(column("Each from", items, item => tubes_text(item.part, loaded.makeup)))
    load_section = "\n{load_list(loaded)}"
  }

  "{heading(run)}\n\n{side_by_side(columns)}\n{totals(counted)}\n{load_section}"
}

type Part = standard(top: Int) | ledger(length: Metres) | transom

// One row of the parts list.
data Item { quantity: Int, part: Part }

fn items_of(counted: Parts) -> List<Item> {
  standards = largest_first(counted.standards)
    .map(((top, quantity)) => Item { quantity, part: :standard(top) })
  ledgers = largest_first(counted.ledgers)
    .map(((length, quantity)) => Item { quantity, part: :ledger(length) })
  standards + ledgers + [Item { quantity: counted.transoms, part: :transom }]
}

fn part_name(part: Part) -> Text {
  match part {
    :standard(_) => "standard"
    :ledger(_) => "ledger"
    :transom => "transom"
  }
}

fn size_text(part: Part, run: Run) -> Text {
  match part {
    :standard(top) => "{metres_text(run.lift_height * top)} ({top.with_noun("lift", "lifts")})"
    :ledger(length) => metres_text(length)
    :transom => metres_text(run.width)
  }
}

fn tubes_text(part: Part, makeup: Makeup) -> Text {
  match part {
    :standard(top) => stack_text(makeup.stack(top))
    :ledger(length) => number_text(makeup.ledger(length))
    :transom => number_text(makeup.transom)
  }
}

// A title, and then a cell for each item.
type Column = List<Text>

fn column(title: Str, items: [Item], cell: fn(Item) -> Text) -> Column {
  [Text(title)] + items.map(cell)
}

fn side_by_side(columns: [Column]) -> Text {
  rows = List.filled_by(columns[0].size, row => columns.map(cells => cells[row]))
  unicode.format_table(rows, [:right])
}

fn load_list(load: Load) -> Text {
  var rows: List<List<Text>> = [["Qty", "Load"]]
  for (length, quantity) in largest_first(load.tubes) {
    rows.push(["{quantity}", "tube {metres_text(length)}"])
  }

  rows.push(["{load.base_plates}", "base plate"])
  if load.sleeves > 0 { rows.push(["{load.sleeves}", "sleeve"]) }
  rows.push(["{load.couplers}", "coupler"])
  weight = "Weight: {load.kilograms()} kg\nNot included: boards, braces, guardrails and ties\n"
  "{unicode.format_table(rows, [:right])}\n{weight}"
}

fn largest_first<K: Key + Ordered + Copy>(quantities: Map<K, Int>) -> List<(K, Int)> {
  quantities.map((size, quantity) => (size, quantity)).sorted().reversed()
}

// Gives "2x4 + 1".
fn stack_text(tubes: Tubes) -> Text {
  largest_first(tubes)
    .map(((length, quantity)) => {
      if quantity == 1 { number_text(length) } else { "{quantity}x{number_text(length)}" }
    })
    .join(" + ")
}

fn heading(run: Run) -> Text {
  shape = if run.is_closed() { "Closed" } else { "Open" }
  bays = run.bays.size.with_noun("bay", "bays")
  returns = run.return_count().with_noun("return", "returns")
  sizes = "{metres_text(run.width)} wide, in {metres_text(run.lift_height)} lifts"
  "{shape} run of {bays} and {returns}, {sizes}"
}

fn totals(counted: Parts) -> Text {
  standards = counted.standards.values().sum()
  ledgers = counted.ledgers.values().sum()
  "Total: {standards} standards, {ledgers} ledgers, {counted.transoms} transoms"
}

// How much of a long line is shown on each side of a mistake's start.
const context_bytes = 60

// Names the line and column, and then shows that line with the spot underlined.
pub fn explanation(mistake: Mistake, source_name: Str, job: Str) -> Text {
  // The mistake has to be one that was found in this job.
  require job.slice(mistake.spot.start, mistake.spot.end) is not none

  Spot { start, end } = mistake.spot
  above = job[..start].replace("\r\n", "\n").replace("\r", "\n")
  line_number = above.count("\n") + 1

  // A comment may come before the spot on its line, so a byte isn't always a column.
  before = if above.find_last('\n') is some(at) { above[at + 1..] } else { above[..] }
  after = job[start..].cut('\n').0.cut('\r').0
  shown_before =
    (if before.size > context_bytes { "..." } else { "" }) + before.last_bytes(context_bytes)
  shown_after = after.first_bytes(context_bytes)
    + if after.size > context_bytes { "..." } else { "" }
  indent = unicode.display_width(printable(shown_before))
  carets = max(1, job[start..min(end, start + after.first_bytes(context_bytes).size)].char_count())

  lines = [
    "{source_name}:{line_number}:{before.char_count() + 1}: error: {mistake.message}",
    "  {shown_before}{shown_after}",
    "  {" ".repeat(indent)}{"^".repeat(carets)}",
  ]
  lines.map(line => printable(line)).join("\n")
}

fn printable(text: Str) -> Text { printf.replace_control_chars(text.replace("\t", " ")) }
