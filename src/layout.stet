// Lays a run out on the ground, to check that it could be built. The first bay heads east, and its
// first left-hand standard is the origin.
part proofs/layout

import ./ground
import ./scaffold { Metres, Mistake, Return, Run, Spot, Turn, metres_text, tube_thickness }

table Heading | eastward: Int | northward: Int {
  east        | 1             | 0
  north       | 0             | 1
  west        | -1            | 0
  south       | 0             | -1
}

fn Heading.turned(self, turn: Turn) -> Heading {
  quarters = match turn {
    :left => 1
    :right => 3
  }

  Heading.all[(Int(self) + quarters) % 4]
}

data Point { east: Metres, north: Metres }

fn Point.moved(self, heading: Heading, distance: Metres) -> Point {
  Point { east: @east + distance * heading.eastward, north: @north + distance * heading.northward }
}

// A pair of standards across the run, given by the left one.
data Frame { left: Point, heading: Heading }

const first_frame = Frame { left: Point { east: 0, north: 0 }, heading: :east }

// The far right standard of a bay that begins at this frame.
fn Frame.far_right(self, length: Metres, width: Metres) -> Point {
  @left.moved(@heading, length).moved(@heading.turned(:right), width)
}

// A return swings the frame about its inner standard.
fn Frame.after_return(self, turn: Turn, width: Metres) -> Frame {
  left = match turn {
    :left => @left
    :right => @far_right(width, width)
  }

  Frame { left, heading: @heading.turned(turn) }
}

type Footprint { west: Metres, east: Metres, south: Metres, north: Metres }
  claim @west <= @east and @south <= @north

fn Frame.footprint(self, length: Metres, width: Metres) -> Footprint {
  far = @far_right(length, width)
  Footprint {
    west: min(@left.east, far.east),
    east: max(@left.east, far.east),
    south: min(@left.north, far.north),
    north: max(@left.north, far.north),
  }
}

// Footprints run through the centres of tubes, so they need a tube's thickness between them.
fn are_clear(a: Footprint, b: Footprint) -> Bool {
  a.east + tube_thickness <= b.west
    or b.east + tube_thickness <= a.west
    or a.north + tube_thickness <= b.south
    or b.north + tube_thickness <= a.south
}

// A bay, or the corner bay after it.
data Section { footprint: Footprint, is_corner: Bool, bay_number: Int, spot: Spot }

fn Section.name(self) -> Text {
  if @is_corner { "the return after bay {@bay_number}" } else { "bay {@bay_number}" }
}

data Plan { sections: List<Section>, last_frame: Frame, is_closed: Bool }

fn lay_out(run: Run) -> Plan {
  claim result.shows(run)

  var sections = List<Section>(), frame = first_frame
  for index, bay in run.bays {
    invariant frame.is_at(ground.near_end(run, index), run.width.units)
    invariant sections.size == sections_before(run, index)
    invariant every at, section in sections { section.is_placed(run, at) }

    bay_number = index + 1
    footprint = frame.footprint(bay.length, run.width)
    sections.push(Section { footprint, is_corner: false, bay_number, spot: bay.spot })
    frame.left = frame.left.moved(frame.heading, bay.length)
    if bay.corner is some(corner) {
      square = frame.footprint(run.width, run.width)
      sections.push(Section { footprint: square, is_corner: true, bay_number, spot: corner.spot })
      frame = frame.after_return(corner.turn, run.width)
    }
  }

  Plan { sections, last_frame: frame, is_closed: run.is_closed() }
}

// Sections share standards if they're consecutive, or have only a corner bay between them.
fn Plan.adjoin(self, earlier: Size, later: Size) -> Bool {
  require earlier < later < @sections.size

  forward = later - earlier
  if forward == 1 or (forward == 2 and @sections[earlier + 1].is_corner) { return true }

  around = @sections.size - forward
  @is_closed
    and (around == 1 or (around == 2 and @sections[(later + 1) % @sections.size].is_corner))
}

spec fn Plan.clash(self, earlier: Int, later: Int) -> Bool {
  0 <= earlier < later < @sections.size
    and not are_clear(@sections[earlier].footprint, @sections[later].footprint)
    and not @adjoin(earlier, later)
}

spec fn Plan.has_no_clash_before(self, end: Int) -> Bool {
  every later in 0..end {
    every earlier in 0..later { not @clash(earlier, later) }
  }
}

// The ground is divided into square plots. Smaller ones would hold fewer of the smallest bays, but
// the largest would lie on more of them.
const plot_size: Metres = 3.2

data Plot { column: Int, row: Int }

fn plot_number(distance: Metres) -> Int { distance.units.floor_div(plot_size.units) }

// The plots that it lies on, once it's a tube's thickness larger to the east and north. So two
// footprints that aren't clear always have a plot in common.
fn Footprint.plots(self) -> List<Plot> {
  claim every plot: Plot {
    if @reaches(plot) { result.has(plot) }
  }

  var plots = List<Plot>()
  for column in plot_number(@west)..plot_number(@east + tube_thickness) + 1 {
    for row in plot_number(@south)..plot_number(@north + tube_thickness) + 1 {
      invariant every plot: Plot {
        if @reaches(plot) and (plot.column, plot.row) < (column, row) { plots.has(plot) }
      }

      plots.push(Plot { column, row })
    }
  }

  plots
}

// The positions in the plan of the sections that lie on each plot.
type Occupants = Map<Plot, List<Size>>

// Finds the first section that runs into an earlier one, and returns the earlier one first.
fn Plan.find_clash(self) -> (Size, Size)? {
  claim if result is some((hit, hitting)) { @clash(hit, hitting) }
  claim if result is some((_, hitting)) { @has_no_clash_before(hitting) }
  claim (result is none) == @has_no_clash_before(@sections.size)

  // Those that are recorded don't overlap, so a plot only has room for so many.
  var occupants: Occupants = Map()
  for later, section in @sections {
    invariant @has_no_clash_before(later)
    invariant @is_recorded_before(later, occupants)

    plots = section.footprint.plots()
    if @first_hit_by(later, plots, occupants) is some(earlier) { return (earlier, later) }
    for at, plot in plots {
      invariant @is_recorded_before(later, occupants)
      invariant every done in plots[..at] { is_listed(occupants, done, later) }

      occupants.get_or_insert(plot, []).push(later)
    }
  }

  none
}

// The first of the earlier sections that this one runs into.
fn Plan.first_hit_by(self, later: Size, plots: [Plot], occupants: Occupants) -> Size? {
  require later < @sections.size
  proved require @is_recorded_before(later, occupants)
  proved require every plot: Plot {
    if @sections[later].footprint.reaches(plot) { plots.has(plot) }
  }

  claim if result is some(hit) { @clash(hit, later) }
  claim every earlier in 0..(result else later) { not @clash(earlier, later) }

  var first = later
  for at, plot in plots {
    invariant first == later or @clash(first, later)
    invariant every hit in 0..first {
      every done in plots[..at] {
        if is_listed(occupants, done, hit) { not @clash(hit, later) }
      }
    }

    nearby = occupants.get(plot) else continue
    for index, earlier in nearby {
      invariant first == later or @clash(first, later)
      invariant every hit in 0..first {
        every done in plots[..at] {
          if is_listed(occupants, done, hit) { not @clash(hit, later) }
        }
      }

      invariant every hit in nearby[..index] { hit >= first or not @clash(hit, later) }

      if are_clear(@sections[earlier].footprint, @sections[later].footprint) { continue }
      if earlier < first and not @adjoin(earlier, later) { first = earlier }
    }
  }

  prove every hit in 0..first { not @clash(hit, later) } by {
    close_footprints_share_a_plot(@sections[hit].footprint, @sections[later].footprint)
  }

  if first < later { first } else { none }
}

// Fails with a Mistake if the run couldn't be built as it's written.
pub fn check(run: Run) {
  claim succeeds == ground.can_be_built(run)
  claim if fails Mistake { spot, .. } {
    if ground.closes_if_said_to(run) {
      any section: ground.Section {
        ground.is_first_to_collide(run, section) and ground.is_written_at(run, section, spot)
      }
    } else {
      run.close == spot
    }
  }

  plan = lay_out(run)
  proof no_clash_is_no_collision(plan, run)
  if run.close is some(spot) and plan.last_frame != first_frame {
    fail Mistake { spot, message: "the run doesn't close: {why_not_closed(run, plan.last_frame)}" }
  }

  if plan.find_clash() is some((earlier, later)) {
    proof first_clash_is_first_collision(plan, run, earlier, later)
    var message = "{plan.sections[later].name()} runs into {plan.sections[earlier].name()}"
    if not run.is_closed() and closing_words(run, plan.last_frame) is some(words) {
      message += "; if the run joins its start, end it with `{words}`"
    }

    fail Mistake { spot: plan.sections[later].spot, message }
  }
}

// What could be written after the last bay to close the run, so that its layout passes.
fn closing_words(run: Run, last: Frame) -> Text? {
  claim if result == "close" { ground.can_be_built(closed_with(run, none)) }
  claim if result == "L close" { ground.can_be_built(closed_with(run, :left)) }
  claim if result == "R close" { ground.can_be_built(closed_with(run, :right)) }

  if run.bays[run.bays.size - 1].corner is not none { return none }

  // Only one ending can leave the run heading east, as it began.
  (words, turn): (Str, Turn?) = match last.heading {
    :east => ("close", none)
    :south => ("L close", :left)
    :north => ("R close", :right)
    :west => return none
  }

  closed = closed_with(run, turn)
  plan = lay_out(closed)
  proof no_clash_is_no_collision(plan, closed)
  if plan.sections.size > scaffold.max_bays_and_returns { return none }
  if plan.last_frame == first_frame and plan.find_clash() is none { words } else { none }
}

// The run with `close` after its last bay, and any return before that. Neither is in the job's
// text, so they're given that bay's spot.
fn closed_with(take run: Run, turn: Turn?) -> Run {
  last = run.bays.size - 1
  spot = run.bays[last].spot
  var closed = Run { ..run, close: spot }
  closed.bays[last].corner = turn.map(way => Return { turn: way, spot })
  closed
}

fn why_not_closed(run: Run, last: Frame) -> Text {
  if closing_words(run, last) is some(words) { return "it needs a last return, as in `{words}`" }

  lefts = run.bays.count(bay => bay.corner is some(corner) and corner.turn == :left)
  rights = run.return_count() - lefts
  if (lefts - rights).abs() != 4 {
    return "it has {lefts} L and {rights} R, and going round takes exactly four more of one"
  }

  var gaps = List<Text>()
  Point { east, north } = last.left
  if east != 0 {
    gaps.push("{metres_text(east.abs())} {if east > 0 { "ahead of" } else { "behind" }}")
  }

  if north != 0 {
    gaps.push("{metres_text(north.abs())} {if north > 0 { "left of" } else { "right of" }}")
  }

  "it ends {gaps.join(" and ")} its start, as you face along the first bay"
}
