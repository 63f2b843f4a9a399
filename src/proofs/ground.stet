// Shows which sections share each standard. Every section raises the two at its far end, and an
// open run begins with two more.
part of ground

pub spec fn End.has(self, place: Place) -> Bool { place == @left or place == @right }

pub spec fn is_at_start(run: Run, place: Place) -> Bool {
  run.close is none and near_end(run, 0).has(place)
}

pub spec fn raises(run: Run, section: Section, place: Place) -> Bool {
  has_section(run, section) and rectangle(run, section).far.has(place)
}

pub spec fn raised_by(run: Run, section: Section) -> [Place] {
  far = rectangle(run, section).far
  if has_section(run, section) { [far.left, far.right] } else { [] }
}

pub spec fn standards_before(run: Run, bay: Int) -> [Place] {
  decreases bay

  if bay <= 0 {
    return if run.close is none { [near_end(run, 0).left, near_end(run, 0).right] } else { [] }
  }

  standards_before(run, bay - 1)
    + raised_by(run, Section { bay: bay - 1, is_corner: false })
    + raised_by(run, Section { bay: bay - 1, is_corner: true })
}

spec fn is_raised_before(run: Run, bay: Int, place: Place) -> Bool {
  is_at_start(run, place)
    or any section: Section { section.bay < bay and raises(run, section, place) }
}

proof fn only_neighbours_share(run: Run, place: Place, a: Section, b: Section) {
  require can_be_built(run), carries(run, place, a), carries(run, place, b)
  claim a == b or leads_to(run, a, b) or leads_to(run, b, a)

  prove not collide(run, a, b)
}

// Neighbours meet where one leaves off, and not at their other ends.
proof fn other_ends_are_apart(run: Run, place: Place, a: Section, b: Section) {
  require closes_if_said_to(run), has_section(run, a), has_section(run, b), leads_to(run, a, b)
  claim not (carries(run, place, a) and raises(run, b, place))
  claim a.is_corner or not (rectangle(run, a).near.has(place) and carries(run, place, b))

  prove b.is_corner or near_end(run, b.bay) == near_end(run, a.bay + 1)
}

proof fn carries_only_what_follows(run: Run, place: Place, raiser: Section, other: Section) {
  require can_be_built(run), raises(run, raiser, place), carries(run, place, other)
  claim other == raiser or (leads_to(run, raiser, other) and not raises(run, other, place))

  only_neighbours_share(run, place, raiser, other)
  if leads_to(run, other, raiser) { other_ends_are_apart(run, place, other, raiser) }
  if leads_to(run, raiser, other) { other_ends_are_apart(run, place, raiser, other) }
}

proof fn is_raised_once(run: Run, place: Place, raiser: Section) {
  require can_be_built(run), raises(run, raiser, place)
  claim not is_at_start(run, place)
  claim every other: Section {
    if raises(run, other, place) { other == raiser }
  } by {
    carries_only_what_follows(run, place, raiser, other)
  }
}

proof fn listed_once_if_raised(run: Run, bay: Int, place: Place) {
  require can_be_built(run), bay >= 0
  claim standards_before(run, bay).count_of(place)
    == if is_raised_before(run, bay, place) { 1 } else { 0 }
  decreases bay

  if bay > 0 {
    listed_once_if_raised(run, bay - 1, place)
    own = Section { bay: bay - 1, is_corner: false }
    corner = Section { bay: bay - 1, is_corner: true }
    if raises(run, own, place) { is_raised_once(run, place, own) }
    if raises(run, corner, place) { is_raised_once(run, place, corner) }
  }
}

proof fn every_corner_is_raised(run: Run, place: Place, section: Section) {
  require closes_if_said_to(run), carries(run, place, section)
  claim is_raised_before(run, run.bays.size, place)

  previous = if section.bay == 0 { run.bays.size - 1 } else { section.bay - 1 }
  prove is_at_start(run, place)
    or raises(run, section, place)
    or raises(run, Section { bay: section.bay, is_corner: false }, place)
    or raises(run, Section { bay: previous, is_corner: false }, place)
    or raises(run, Section { bay: previous, is_corner: true }, place)
}

pub proof fn top_lift_at_start(run: Run, place: Place, top: Int) {
  require can_be_built(run), is_at_start(run, place)
  claim must_reach(run, place, top) == (top == top_lift_of_bay(run, 0))

  // Only the first bay stands on the start of an open run.
  prove every other: Section {
    if carries(run, place, other) { top_lift(run, other) == top_lift_of_bay(run, 0) }
  }
}

pub proof fn top_lift_at_far_end(run: Run, place: Place, raiser: Section, top: Int) {
  require can_be_built(run), raises(run, raiser, place)

  spec taller =
    max(top_lift_of_bay(run, raiser.bay), top_lift_of_bay(run, bay_after(run, raiser.bay)))
  claim must_reach(run, place, top) == (top == taller)

  prove every other: Section {
    if carries(run, place, other) { top_lift(run, other) <= taller }
  } by {
    carries_only_what_follows(run, place, raiser, other)
  }

  tallest = if turn_after(run, raiser.bay) is not none {
    Section { bay: raiser.bay, is_corner: true }
  } else if top_lift_of_bay(run, raiser.bay) == taller {
    raiser
  } else {
    Section { bay: bay_after(run, raiser.bay), is_corner: false }
  }

  // Nothing on it is taller than that, and this section is that tall.
  prove carries(run, place, tallest) and top_lift(run, tallest) == taller
}
