// Says where a run stands on the ground, in millimetres, for the claims in other modules. It
// follows README.md and shares nothing with the code, so a slip there can't change what the claims
// mean.
part proofs/ground

import ./scaffold { Run, Spot, Turn }

// Where a standard could stand.
pub spec data Place { east: Int, north: Int }

// Two standards across the run, as you walk along it.
pub spec data End { left: Place, right: Place }

// Moves straight ahead, which is square to the end itself.
pub spec fn End.moved(self, distance: Int) -> End {
  east = toward(@left.north - @right.north, distance)
  north = toward(@right.east - @left.east, distance)
  End {
    left: Place { east: @left.east + east, north: @left.north + north },
    right: Place { east: @right.east + east, north: @right.north + north },
  }
}

pub spec fn toward(direction: Int, distance: Int) -> Int {
  if direction > 0 { distance } else if direction < 0 { -distance } else { 0 }
}

pub spec fn End.spans(self, width: Int) -> Bool {
  east = @right.east - @left.east
  north = @right.north - @left.north
  (east == 0 and (north == width or north == -width))
    or (north == 0 and (east == width or east == -width))
}

pub spec fn length_of(run: Run, bay: Int) -> Int {
  if run.bays.get(bay) is some(found) { found.length.units } else { 0 }
}

pub spec fn turn_after(run: Run, bay: Int) -> Turn? {
  if run.bays.get(bay) is some(found) and found.corner is some(corner) { corner.turn } else { none }
}

// Where a bay begins. One past the last bay, it's where the run ends.
pub spec fn near_end(run: Run, bay: Int) -> End {
  claim result.spans(run.width.units)
  decreases bay

  if bay <= 0 {
    return End {
      left: Place { east: 0, north: 0 },
      right: Place { east: 0, north: -run.width.units },
    }
  }

  far = near_end(run, bay - 1).moved(length_of(run, bay - 1))
  turn = turn_after(run, bay - 1) else return far

  // The run leaves a corner bay by its left or its right side.
  beyond = far.moved(run.width.units)
  match turn {
    :left => End { left: far.left, right: beyond.left }
    :right => End { left: beyond.right, right: far.right }
  }
}

// A bay, counted from 0, or the corner bay after it.
pub spec data Section { bay: Int, is_corner: Bool }

pub spec fn has_section(run: Run, section: Section) -> Bool {
  0 <= section.bay < run.bays.size
    and (not section.is_corner or turn_after(run, section.bay) is not none)
}

// The four standards of a section.
pub spec data Rectangle { near: End, far: End }

pub spec fn rectangle(run: Run, section: Section) -> Rectangle {
  near = near_end(run, section.bay)
  far = near.moved(length_of(run, section.bay))
  if section.is_corner {
    Rectangle { near: far, far: far.moved(run.width.units) }
  } else {
    Rectangle { near, far }
  }
}

pub spec fn Rectangle.west(self) -> Int { min(@near.left.east, @far.right.east) }
pub spec fn Rectangle.east(self) -> Int { max(@near.left.east, @far.right.east) }
pub spec fn Rectangle.south(self) -> Int { min(@near.left.north, @far.right.north) }
pub spec fn Rectangle.north(self) -> Int { max(@near.left.north, @far.right.north) }

// The clear ground between two rectangles, measured square to their sides. It's 0 if they touch,
// and negative if they overlap.
pub spec fn gap(a: Rectangle, b: Rectangle) -> Int {
  east_to_west = max(a.west(), b.west()) - min(a.east(), b.east())
  north_to_south = max(a.south(), b.south()) - min(a.north(), b.north())
  max(east_to_west, north_to_south)
}

pub spec fn bay_after(run: Run, bay: Int) -> Int {
  if run.close is not none and bay == run.bays.size - 1 { 0 } else { bay + 1 }
}

// A bay leads to its corner bay, and both of them lead to the next bay.
pub spec fn leads_to(run: Run, a: Section, b: Section) -> Bool {
  if b.is_corner { not a.is_corner and a.bay == b.bay } else { b.bay == bay_after(run, a.bay) }
}

// Two sections that aren't neighbours have less than a tube's 50 mm between them.
pub spec fn collide(run: Run, a: Section, b: Section) -> Bool {
  has_section(run, a)
    and has_section(run, b)
    and a != b
    and not leads_to(run, a, b)
    and not leads_to(run, b, a)
    and gap(rectangle(run, a), rectangle(run, b)) < 50
}

pub spec fn has_no_collision(run: Run) -> Bool {
  every a: Section {
    every b: Section { not collide(run, a, b) }
  }
}

pub spec fn closes_if_said_to(run: Run) -> Bool {
  run.close is none or near_end(run, run.bays.size) == near_end(run, 0)
}

pub spec fn can_be_built(run: Run) -> Bool { closes_if_said_to(run) and has_no_collision(run) }

pub spec fn comes_before(a: Section, b: Section) -> Bool {
  a.bay < b.bay or (a.bay == b.bay and not a.is_corner and b.is_corner)
}

// It runs into an earlier section, and none before it does.
pub spec fn is_first_to_collide(run: Run, section: Section) -> Bool {
  (any hit: Section { comes_before(hit, section) and collide(run, hit, section) })
    and every a: Section {
      every b: Section {
        if comes_before(a, b) and comes_before(b, section) { not collide(run, a, b) }
      }
    }
}

pub spec fn is_written_at(run: Run, section: Section, spot: Spot) -> Bool {
  bay = run.bays.get(section.bay) else return false
  if section.is_corner {
    bay.corner is some(corner) and corner.spot == spot
  } else {
    bay.spot == spot
  }
}

pub spec fn Rectangle.stands_on(self, place: Place) -> Bool {
  place == @near.left or place == @near.right or place == @far.left or place == @far.right
}

// The place is inside the four standards, or on a tube between two of them.
pub spec fn Rectangle.covers(self, place: Place) -> Bool {
  is_between(place.east, @near.left.east, @far.left.east, @near.right.east, @far.right.east)
    and is_between(
      place.north, @near.left.north, @far.left.north, @near.right.north, @far.right.north,
    )
}

pub spec fn is_between(x: Int, a: Int, b: Int, c: Int, d: Int) -> Bool {
  min(min(a, b), min(c, d)) <= x <= max(max(a, b), max(c, d))
}

// No two tubes have to go through each other, unless they're in neighbours.
pub proof fn tubes_have_room(run: Run, a: Section, b: Section, here: Place, there: Place) {
  require can_be_built(run), has_section(run, a), has_section(run, b)
  require a != b, not leads_to(run, a, b), not leads_to(run, b, a)
  require rectangle(run, a).covers(here), rectangle(run, b).covers(there)

  spec east = here.east - there.east
  spec north = here.north - there.north
  claim east * east + north * north >= 50 * 50

  prove not collide(run, a, b)
  prove east >= 50 or east <= -50 or north >= 50 or north <= -50
}

// Neighbours are let off that rule, but they really do share a standard, and they never overlap.
pub proof fn neighbours_only_touch(run: Run, a: Section, b: Section) {
  require closes_if_said_to(run), has_section(run, a), has_section(run, b), leads_to(run, a, b)

  spec near = rectangle(run, b).near
  claim rectangle(run, a).stands_on(near.left) or rectangle(run, a).stands_on(near.right)
  claim gap(rectangle(run, a), rectangle(run, b)) == 0

  prove b.is_corner or near_end(run, b.bay) == near_end(run, a.bay + 1)
}

pub spec fn top_lift_of_bay(run: Run, bay: Int) -> Int {
  if run.bays.get(bay) is some(found) { found.lifts.top } else { 0 }
}

// A corner bay is as tall as the taller bay beside it.
pub spec fn top_lift(run: Run, section: Section) -> Int {
  own = top_lift_of_bay(run, section.bay)
  if section.is_corner { max(own, top_lift_of_bay(run, bay_after(run, section.bay))) } else { own }
}

// An open bay lacks its lowest lifts, but a corner bay never does.
pub spec fn lowest_lift(run: Run, section: Section) -> Int {
  if not section.is_corner and run.bays.get(section.bay) is some(bay) {
    bay.lifts.lowest
  } else {
    1
  }
}

pub spec fn has_lift(run: Run, section: Section, lift: Int) -> Bool {
  has_section(run, section) and lowest_lift(run, section) <= lift <= top_lift(run, section)
}

// The standard at this place is one of the section's four.
pub spec fn carries(run: Run, place: Place, section: Section) -> Bool {
  has_section(run, section) and rectangle(run, section).stands_on(place)
}

// The tallest section that the standard at this place carries has this top lift.
pub spec fn must_reach(run: Run, place: Place, top: Int) -> Bool {
  (any section: Section {
    carries(run, place, section) and top_lift(run, section) == top
  })
    and every section: Section {
      if carries(run, place, section) { top_lift(run, section) <= top }
    }
}

// The places of the run's standards. The next lemma says all that matters about this list.
pub spec fn standards(run: Run) -> [Place] { standards_before(run, run.bays.size) }

// A place is listed once if any section stands on it, however many do, and otherwise not at all.
pub proof fn each_standard_is_listed_once(run: Run, place: Place) {
  require can_be_built(run)

  spec is_used = any section: Section { carries(run, place, section) }
  claim standards(run).count_of(place) == if is_used { 1 } else { 0 }

  listed_once_if_raised(run, run.bays.size, place)
  prove every section: Section {
    if carries(run, place, section) { is_raised_before(run, run.bays.size, place) }
  } by {
    every_corner_is_raised(run, place, section)
  }

  prove if is_at_start(run, place) { carries(run, place, Section { bay: 0, is_corner: false }) }
}
