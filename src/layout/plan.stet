// Places a run's bays on the ground. The first bay heads east, and its first left-hand standard is
// the origin.
part of layout

table Heading | eastward: Int | northward: Int {
  east        | 1             | 0
  north       | 0             | 1
  west        | -1            | 0
  south       | 0             | -1
}

fn Heading.turned(self, turn: Turn) -> Heading {
  quarters = match turn {
    :left => 1
    :right => 3
  }

  Heading.all[(Int(self) + quarters) % 4]
}

data Point { east: Metres, north: Metres }

fn Point.moved(self, heading: Heading, distance: Metres) -> Point {
  Point { east: @east + distance * heading.eastward, north: @north + distance * heading.northward }
}

// A pair of standards across the run, given by the left one.
data Frame { left: Point, heading: Heading }

const first_frame = Frame { left: Point { east: 0, north: 0 }, heading: :east }

// The far right standard of a bay that begins at this frame.
fn Frame.far_right(self, length: Metres, width: Metres) -> Point {
  @left.moved(@heading, length).moved(@heading.turned(:right), width)
}

// A return swings the frame about its inner standard.
fn Frame.after_return(self, turn: Turn, width: Metres) -> Frame {
  left = match turn {
    :left => @left
    :right => @far_right(width, width)
  }

  Frame { left, heading: @heading.turned(turn) }
}

type Footprint { west: Metres, east: Metres, south: Metres, north: Metres }
  claim @west <= @east and @south <= @north

fn Frame.footprint(self, length: Metres, width: Metres) -> Footprint {
  far = @far_right(length, width)
  Footprint {
    west: min(@left.east, far.east),
    east: max(@left.east, far.east),
    south: min(@left.north, far.north),
    north: max(@left.north, far.north),
  }
}

// A bay, or the corner bay after it.
data Section { footprint: Footprint, is_corner: Bool, bay_number: Int, spot: Spot }

data Plan { sections: List<Section>, last_frame: Frame, is_closed: Bool }

fn lay_out(run: Run) -> Plan {
  claim result.shows(run)

  var sections = List<Section>(), frame = first_frame
  for index, bay in run.bays {
    invariant frame.is_at(ground.near_end(run, index), run.width.units)
    invariant sections.size == sections_before(run, index)
    invariant every at, section in sections { section.is_placed(run, at) }

    bay_number = index + 1
    footprint = frame.footprint(bay.length, run.width)
    sections.push(Section { footprint, is_corner: false, bay_number, spot: bay.spot })
    frame.left = frame.left.moved(frame.heading, bay.length)
    if bay.corner is some(corner) {
      square = frame.footprint(run.width, run.width)
      sections.push(Section { footprint: square, is_corner: true, bay_number, spot: corner.spot })
      frame = frame.after_return(corner.turn, run.width)
    }
  }

  Plan { sections, last_frame: frame, is_closed: run.is_closed() }
}
