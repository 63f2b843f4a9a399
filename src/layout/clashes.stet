// Searches a plan for a section that runs into another.
part of layout

// Footprints run through the centres of tubes, so they need a tube's thickness between them.
fn are_clear(a: Footprint, b: Footprint) -> Bool {
  a.east + tube_thickness <= b.west
    or b.east + tube_thickness <= a.west
    or a.north + tube_thickness <= b.south
    or b.north + tube_thickness <= a.south
}

// Sections share standards if they're consecutive, or have only a corner bay between them.
fn Plan.adjoin(self, earlier: Size, later: Size) -> Bool {
  require earlier < later < @sections.size

  forward = later - earlier
  if forward == 1 or (forward == 2 and @sections[earlier + 1].is_corner) { return true }

  around = @sections.size - forward
  @is_closed
    and (around == 1 or (around == 2 and @sections[(later + 1) % @sections.size].is_corner))
}

spec fn Plan.clash(self, earlier: Int, later: Int) -> Bool {
  0 <= earlier < later < @sections.size
    and not are_clear(@sections[earlier].footprint, @sections[later].footprint)
    and not @adjoin(earlier, later)
}

spec fn Plan.has_no_clash_before(self, end: Int) -> Bool {
  every later in 0..end {
    every earlier in 0..later { not @clash(earlier, later) }
  }
}

// The ground is divided into square plots. Smaller ones would hold fewer of the smallest bays, but
// the largest would lie on more of them.
const plot_size: Metres = 3.2

data Plot { column: Int, row: Int }

fn plot_number(distance: Metres) -> Int { distance.units.floor_div(plot_size.units) }

// The plots that it lies on, once it's a tube's thickness larger to the east and north. So two
// footprints that aren't clear always have a plot in common.
fn Footprint.plots(self) -> List<Plot> {
  claim every plot: Plot {
    if @reaches(plot) { result.has(plot) }
  }

  var plots = List<Plot>()
  for column in plot_number(@west)..plot_number(@east + tube_thickness) + 1 {
    for row in plot_number(@south)..plot_number(@north + tube_thickness) + 1 {
      invariant every plot: Plot {
        if @reaches(plot) and (plot.column, plot.row) < (column, row) { plots.has(plot) }
      }

      plots.push(Plot { column, row })
    }
  }

  plots
}

// The positions in the plan of the sections that lie on each plot.
type Occupants = Map<Plot, List<Size>>

// Finds the first section that runs into an earlier one, and returns the earlier one first.
fn Plan.find_clash(self) -> (Size, Size)? {
  claim if result is some((hit, hitting)) { @clash(hit, hitting) }
  claim if result is some((_, hitting)) { @has_no_clash_before(hitting) }
  claim (result is none) == @has_no_clash_before(@sections.size)

  // Those that are recorded don't overlap, so a plot only has room for so many.
  var occupants: Occupants = Map()
  for later, section in @sections {
    invariant @has_no_clash_before(later)
    invariant @is_recorded_before(later, occupants)

    plots = section.footprint.plots()
    if @first_hit_by(later, plots, occupants) is some(earlier) { return (earlier, later) }
    for at, plot in plots {
      invariant @is_recorded_before(later, occupants)
      invariant every done in plots[..at] { is_listed(occupants, done, later) }

      occupants.get_or_insert(plot, []).push(later)
    }
  }

  none
}

// The first of the earlier sections that this one runs into.
fn Plan.first_hit_by(self, later: Size, plots: [Plot], occupants: Occupants) -> Size? {
  require later < @sections.size
  proved require @is_recorded_before(later, occupants)
  proved require every plot: Plot {
    if @sections[later].footprint.reaches(plot) { plots.has(plot) }
  }

  claim if result is some(hit) { @clash(hit, later) }
  claim every earlier in 0..(result else later) { not @clash(earlier, later) }

  var first = later
  for at, plot in plots {
    invariant first == later or @clash(first, later)
    invariant every hit in 0..first {
      every done in plots[..at] {
        if is_listed(occupants, done, hit) { not @clash(hit, later) }
      }
    }

    nearby = occupants.get(plot) else continue
    for index, earlier in nearby {
      invariant first == later or @clash(first, later)
      invariant every hit in 0..first {
        every done in plots[..at] {
          if is_listed(occupants, done, hit) { not @clash(hit, later) }
        }
      }

      invariant every hit in nearby[..index] { hit >= first or not @clash(hit, later) }

      if are_clear(@sections[earlier].footprint, @sections[later].footprint) { continue }
      if earlier < first and not @adjoin(earlier, later) { first = earlier }
    }
  }

  prove every hit in 0..first { not @clash(hit, later) } by {
    close_footprints_share_a_plot(@sections[hit].footprint, @sections[later].footprint)
  }

  if first < later { first } else { none }
}
