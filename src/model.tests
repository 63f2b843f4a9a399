// A slow model that erects a scaffold piece by piece, to the millimetre. It has no rule for
// sharing: two pieces are one if they're in the same place. It calls none of the program's code.

pub type Small = Int where 1 <= it <= 4
pub type Millimetres = Int where 50 <= it <= 6400
pub type Way = straight | left | right
pub data Leg { length: Millimetres, lowest: Int = 1, top: Int, then: Way }

pub data Job {
  width: Millimetres,
  lift_height: Millimetres,
  stock: List<Int> = [],  // Empty if the job gives none.
  legs: List<Leg>,
  is_closed: Bool,
}

// A list has its lines, with one space between words. A refusal points to a bay, a return or
// `close`, by its position once they're all written out, or else to the word `stock`.
pub type Verdict = listed(List<Text>) | refused(position: Int, message: Text) | stock_refused(Text)

// Writes 2400 as 2.4.
pub fn in_metres(millimetres: Int) -> Text {
  var text = "{millimetres / 1000}.{(millimetres % 1000).zero_pad(3)}"
  while text.ends_with("0") { _ = text.pop() }
  text.trim_suffix(".")
}

type Place = (Int, Int)

// A horizontal tube's two ends and its lift.
type Tube = (Place, Place, Int)

fn tube(a: Place, b: Place, lift: Int) -> Tube {
  if a < b { (a, b, lift) } else { (b, a, lift) }
}

// The places of a bay's or a corner bay's four standards.
type Standing = [Place; 4]

// A straight line can be drawn between them, 50 mm wide and square to the walls.
fn have_a_gap(one: Standing, other: Standing) -> Bool {
  [(1, 0), (-1, 0), (0, 1), (0, -1)].any(((x, y)) => {
    one.all(a => other.all(b => (b.0 - a.0) * x + (b.1 - a.1) * y >= 50))
  })
}

type Site {
  width: Int,
  left: Place,
  right: Place,
  standards: Map<Place, Int> = Map(),
  tubes: Set<Tube> = Set(),
  transoms: Set<Tube> = Set(),
  built: List<Standing> = [],
  first_collision: (Int, Int)? = none,  // The positions of what's hit and of what hits it.
}

// Adds a rectangle to the open end, and leaves it by the given side. `joins` has the standards
// that this side may share with what's already built.
fn Site.erect(edit self, length: Int, lowest: Int, top: Int, way: Way, joins: [Place]) {
  a = @left
  b = @right
  ahead = ((a.1 - b.1) / @width * length, (b.0 - a.0) / @width * length)
  c = (a.0 + ahead.0, a.1 + ahead.1)
  d = (b.0 + ahead.0, b.1 + ahead.1)
  exit = match way {
    :straight => (c, d)
    :left => (a, c)
    :right => (d, b)
  }

  @left = exit.0
  @right = exit.1

  for place in [a, b, c, d] { @standards[place] = max(@standards.get(place) else 0, top) }
  for lift in lowest..=top {
    @tubes.extend([tube(a, b, lift), tube(c, d, lift), tube(a, c, lift), tube(b, d, lift)])
    @transoms.extend([tube(a, b, lift), tube(@left, @right, lift)])
  }

  for index, other in @built {
    is_neighbour =
      other.has(a) or other.has(b) or (index == 0 and (joins.has(@left) or joins.has(@right)))
    if @first_collision is none and not is_neighbour and not have_a_gap(other, [a, b, c, d]) {
      @first_collision = (index, @built.size)
    }
  }

  @built.push([a, b, c, d])
}

// The first bay faces up the second axis, with its right-hand side along the first.
fn erected(job: Job) -> Site {
  start: (Place, Place) = ((0, 0), (job.width, 0))
  var site = Site { width: job.width, left: start.0, right: start.1 }
  for index, leg in job.legs {
    is_joining = job.is_closed and index == job.legs.size - 1
    joins: List<Place> = if is_joining { [start.0, start.1] } else { [] }
    site.erect(leg.length, leg.lowest, leg.top, :straight, joins)
    if leg.then != :straight {
      next = job.legs[(index + 1) % job.legs.size]
      site.erect(job.width, 1, max(leg.top, next.top), leg.then, joins)
    }
  }

  site
}

fn Site.is_at_start(self) -> Bool { @left == (0, 0) and @right == (@width, 0) }

pub fn verdict(job: Job) -> Verdict {
  site = erected(job)
  if job.is_closed and not site.is_at_start() {
    return :refused(site.built.size, "the run doesn't close: {why_open(job, site)}")
  }

  (hit, hitting) = site.first_collision else return shortage(job) else :listed(list(job, site))
  var message = "{names(job)[hitting]} runs into {names(job)[hit]}"
  if not job.is_closed and ending_that_closes(job) is some(ending) {
    message += "; if the run joins its start, end it with `{ending}`"
  }

  :refused(hitting, message)
}

// The shortest tube that couplers can grip.
fn tube_for(job: Job, size: Int) -> Int? { job.stock.sorted().first_where(it => it - size >= 200) }

fn shortage(job: Job) -> Verdict? {
  longest = try job.stock.max()
  if tube_for(job, job.width) is none {
    return :stock_refused(need("the transoms", "the width", job.width, longest))
  }

  index = try job.legs.find_where(leg => tube_for(job, leg.length) is none)
  position = index + job.legs[..index].count(leg => leg.then != :straight)
  :refused(position, need("this bay's ledgers", "a bay's length", job.legs[index].length, longest))
}

fn need(pieces: Str, name: Str, size: Int, longest: Int) -> Text {
  if size > 6200 {
    return "with a stock, {name} can be at most 6.2 m, so that a 6.4 m tube has 0.2 m to spare"
  }

  "{pieces} need a tube of at least {in_metres(size + 200)} m, but the longest in stock is {in_metres(longest)} m"
}

fn names(job: Job) -> List<Text> {
  var found = List<Text>()
  for index, leg in job.legs {
    found.push("bay {index + 1}")
    if leg.then != :straight { found.push("the return after bay {index + 1}") }
  }

  found
}

// Erects the job again with each ending in turn.
fn ending_that_closes(job: Job) -> Text? {
  last = job.legs.size - 1
  if job.legs[last].then != :straight { return none }
  for (way, ending) in [(Way.straight, "close"), (Way.left, "L close"), (Way.right, "R close")] {
    legs = job.legs[..last] + [Leg { ..job.legs[last], then: way }]
    site = erected(Job { ..job, legs, is_closed: true })
    if site.is_at_start() and site.first_collision is none { return ending }
  }

  none
}

fn why_open(job: Job, site: Site) -> Text {
  if ending_that_closes(job) is some(ending) { return "it needs a last return, as in `{ending}`" }

  lefts = job.legs.count(leg => leg.then == :left)
  rights = job.legs.count(leg => leg.then == :right)
  if lefts != rights + 4 and rights != lefts + 4 {
    return "it has {lefts} L and {rights} R, and going round takes exactly four more of one"
  }

  (right, ahead) = site.left
  gaps = [(ahead, "ahead of"), (-ahead, "behind"), (-right, "left of"), (right, "right of")]
    .filter(((distance, _)) => distance > 0)
    .map(((distance, side)) => "{in_metres(distance)} m {side}")
  "it ends {gaps.join(" and ")} its start, as you face along the first bay"
}

fn list(job: Job, site: Site) -> List<Text> {
  standards = site.standards.values()
  ledgers = site.tubes.filter(piece => not site.transoms.has(piece)).map(piece => length_of(piece))
  transoms = site.transoms.map(piece => length_of(piece))

  each_from = if job.stock.is_empty() { "" } else { " Each from" }
  var lines: List<Text> = [heading(job), "", "Qty Part Size{each_from}"]
  for (top, quantity) in tally(standards) {
    height = in_metres(top * job.lift_height)
    tubes = last_cell(standard_tubes(job, top))
    lines.push("{quantity} standard {height} m ({counted(top, "lift")}){tubes}")
  }

  for (part, sizes) in [("ledger", ledgers), ("transom", transoms)] {
    for (size, quantity) in tally(sizes) {
      tubes = last_cell([size].filter_map(it => tube_for(job, it)))
      lines.push("{quantity} {part} {in_metres(size)} m{tubes}")
    }
  }

  lines.push("")
  lines.push("Total: {standards.size} standards, {ledgers.size} ledgers, {transoms.size} transoms")
  if job.stock.is_empty() { lines } else { lines + load(job, standards, ledgers + transoms) }
}

// Puts each piece on the truck in turn.
fn load(job: Job, standards: [Int], horizontals: [Int]) -> List<Text> {
  var tubes = List<Int>(), fittings = List<Text>()
  for top in standards {
    for index, length in standard_tubes(job, top) {
      tubes.push(length)
      fittings.push(if index == 0 { "base plate" } else { "sleeve" })
    }
  }

  for size in horizontals {
    tubes.push(tube_for(job, size) else panic("there's no shortage"))
    fittings.extend(["coupler", "coupler"])
  }

  var lines: List<Text> = ["", "Qty Load"]
  for (length, quantity) in tally(tubes) { lines.push("{quantity} tube {in_metres(length)} m") }
  for name in ["base plate", "sleeve", "coupler"] {
    if fittings.has(name) { lines.push("{fittings.count(it => it == name)} {name}") }
  }

  tenths_of_grams = 44 * tubes.sum() + 10_000 * fittings.size
  weight = "Weight: {(tenths_of_grams + 9999) / 10_000} kg"
  lines + ["", weight, "Not included: boards, braces, guardrails and ties"]
}

fn standard_tubes(job: Job, top: Int) -> List<Int> {
  if job.stock.is_empty() { [] } else { stack(job.stock, top * job.lift_height) }
}

// With the space before it, or nothing for no tubes.
fn last_cell(tubes: [Int]) -> Text {
  tally(tubes)
    .map(((length, times)) => " {if times > 1 { "{times}x" } else { "" }}{in_metres(length)}")
    .join(" +")
}

fn length_of(piece: Tube) -> Int {
  (from, to, _) = piece
  to.0 - from.0 + to.1 - from.1
}

// Each size and how many there are of it, largest first.
fn tally(sizes: [Int]) -> List<(Int, Int)> {
  Set.of(sizes).keys().sorted_by(size => -size).map(size => (size, sizes.count(it => it == size)))
}

fn counted(number: Int, noun: Str) -> Text {
  if number == 1 { "1 {noun}" } else { "{number} {noun}s" }
}

fn heading(job: Job) -> Text {
  shape = if job.is_closed { "Closed" } else { "Open" }
  bays = counted(job.legs.size, "bay")
  returns = counted(job.legs.count(leg => leg.then != :straight), "return")
  sizes = "{in_metres(job.width)} m wide, in {in_metres(job.lift_height)} m lifts"
  "{shape} run of {bays} and {returns}, {sizes}"
}

// Tries every set of one tube, then of two, and so on. The tubes come longest first.
pub fn stack(lengths: [Int], height: Int) -> List<Int> {
  var sets = lengths.map(length => List.filled(1, length))
  while sets.all(set => set.sum() < height) {
    sets = sets.flat_map(set => {
      lengths.filter(length => length <= set[set.size - 1]).map(length => set + [length])
    })
  }

  reaching = sets.filter(set => set.sum() >= height)
  least = reaching.map(set => set.sum()).min()
  reaching.filter(set => set.sum() == least).sorted().reversed()[0]
}
