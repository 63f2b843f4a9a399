// Shows that a plan is the run as ground.stet describes it.
part of layout

spec fn Frame.is_at(self, end: ground.End, width: Int) -> Bool {
  east = end.right.east - end.left.east
  north = end.right.north - end.left.north
  @left.east.units == end.left.east and @left.north.units == end.left.north and match @heading {
    :east => east == 0 and north == -width
    :north => east == width and north == 0
    :west => east == 0 and north == width
    :south => east == -width and north == 0
  }
}

spec fn Footprint.outlines(self, rectangle: ground.Rectangle) -> Bool {
  @west.units == rectangle.west()
    and @east.units == rectangle.east()
    and @south.units == rectangle.south()
    and @north.units == rectangle.north()
}

spec fn Section.on_ground(self) -> ground.Section {
  ground.Section { bay: @bay_number - 1, is_corner: @is_corner }
}

// How many sections come before a bay.
spec fn sections_before(run: Run, bay: Int) -> Int {
  claim result >= 0
  decreases bay

  if bay <= 0 { return 0 }
  sections_before(run, bay - 1) + if ground.turn_after(run, bay - 1) is none { 1 } else { 2 }
}

spec fn position(run: Run, section: ground.Section) -> Int {
  sections_before(run, section.bay) + if section.is_corner { 1 } else { 0 }
}

spec fn Section.is_placed(self, run: Run, at: Int) -> Bool {
  ground.has_section(run, @on_ground())
    and position(run, @on_ground()) == at
    and ground.is_written_at(run, @on_ground(), @spot)
    and @footprint.outlines(ground.rectangle(run, @on_ground()))
}

spec fn Plan.shows(self, run: Run) -> Bool {
  @sections.size == sections_before(run, run.bays.size)
    and (every at, section in @sections { section.is_placed(run, at) })
    and @last_frame.is_at(ground.near_end(run, run.bays.size), run.width.units)
    and @is_closed == (run.close is not none)
}

proof fn bays_are_in_order(run: Run, earlier: Int, later: Int) {
  require 0 <= earlier <= later
  claim sections_before(run, later) - sections_before(run, earlier) >= later - earlier
}

proof fn is_in_plan(plan: Plan, run: Run, section: ground.Section) {
  require plan.shows(run), ground.has_section(run, section)
  claim 0 <= position(run, section) < plan.sections.size
  claim plan.sections[position(run, section)].on_ground() == section
}

proof fn adjoining_is_leading_to(plan: Plan, run: Run, earlier: Size, later: Size) {
  require plan.shows(run), earlier < later < plan.sections.size

  spec a = plan.sections[earlier].on_ground()
  spec b = plan.sections[later].on_ground()
  claim plan.adjoin(earlier, later) == (ground.leads_to(run, a, b) or ground.leads_to(run, b, a))

  if b.bay < a.bay { bays_are_in_order(run, b.bay + 1, a.bay) }
  if a.bay < b.bay {
    is_in_plan(plan, run, ground.Section { bay: a.bay + 1, is_corner: false })
  }

  if b.bay + 1 < run.bays.size {
    is_in_plan(plan, run, ground.Section { bay: b.bay + 1, is_corner: false })
  }

  if ground.turn_after(run, a.bay) is not none {
    is_in_plan(plan, run, ground.Section { bay: a.bay, is_corner: true })
  }
}

proof fn clashing_is_colliding(plan: Plan, run: Run, earlier: Size, later: Size) {
  require plan.shows(run), earlier < later < plan.sections.size

  spec a = plan.sections[earlier].on_ground()
  spec b = plan.sections[later].on_ground()
  claim plan.clash(earlier, later) == ground.collide(run, a, b)
  claim plan.clash(earlier, later) == ground.collide(run, b, a)

  adjoining_is_leading_to(plan, run, earlier, later)
}

proof fn no_clash_is_no_collision(plan: Plan, run: Run) {
  require plan.shows(run)
  claim plan.has_no_clash_before(plan.sections.size) == ground.has_no_collision(run)

  if plan.has_no_clash_before(plan.sections.size) {
    prove every a: ground.Section {
      every b: ground.Section { not ground.collide(run, a, b) }
    } by {
      if ground.collide(run, a, b) {
        is_in_plan(plan, run, a)
        is_in_plan(plan, run, b)
        clashing_is_colliding(
          plan,
          run,
          min(position(run, a), position(run, b)),
          max(position(run, a), position(run, b)),
        )
      }
    }
  }

  if ground.has_no_collision(run) {
    prove every later in 0..plan.sections.size {
      every earlier in 0..later { not plan.clash(earlier, later) }
    } by {
      clashing_is_colliding(plan, run, earlier, later)
    }
  }
}

proof fn sections_are_in_order(run: Run, a: ground.Section, b: ground.Section) {
  require ground.has_section(run, a), ground.has_section(run, b)
  claim ground.comes_before(a, b) == (position(run, a) < position(run, b))
}

proof fn first_clash_is_first_collision(plan: Plan, run: Run, earlier: Size, later: Size) {
  require plan.shows(run), plan.clash(earlier, later), plan.has_no_clash_before(later)

  spec hitting = plan.sections[later].on_ground()
  claim ground.is_first_to_collide(run, hitting)
  claim ground.is_written_at(run, hitting, plan.sections[later].spot)

  sections_are_in_order(run, plan.sections[earlier].on_ground(), hitting)
  prove every a: ground.Section {
    every b: ground.Section {
      if ground.comes_before(a, b) and ground.comes_before(b, hitting) {
        not ground.collide(run, a, b)
      }
    }
  } by {
    if ground.collide(run, a, b) {
      is_in_plan(plan, run, a)
      is_in_plan(plan, run, b)
      clashing_is_colliding(plan, run, position(run, a), position(run, b))
    }
  }
}

spec fn Footprint.reaches(self, plot: Plot) -> Bool {
  size = plot_size.units
  @west.units.floor_div(size) <= plot.column <= (@east.units + 50).floor_div(size)
    and @south.units.floor_div(size) <= plot.row <= (@north.units + 50).floor_div(size)
}

spec fn is_listed(occupants: Occupants, plot: Plot, position: Int) -> Bool {
  occupants.get(plot) is some(positions) and any listed in positions { listed == position }
}

spec fn Plan.is_recorded_before(self, end: Int, occupants: Occupants) -> Bool {
  every at, section in @sections {
    every plot: Plot {
      if at < end and section.footprint.reaches(plot) { is_listed(occupants, plot, at) }
    }
  }
}

proof fn close_footprints_share_a_plot(a: Footprint, b: Footprint) {
  spec shared = Plot {
    column: plot_number(max(a.west, b.west)),
    row: plot_number(max(a.south, b.south)),
  }

  claim are_clear(a, b) or (a.reaches(shared) and b.reaches(shared))
}
