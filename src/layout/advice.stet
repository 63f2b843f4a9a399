// Words the error for a layout that's refused, with an ending that would cure it if there is one.
part of layout

// What could be written after the last bay to close the run, so that its layout passes.
fn closing_words(run: Run, last: Frame) -> Text? {
  claim if result == "close" { ground.can_be_built(closed_with(run, none)) }
  claim if result == "L close" { ground.can_be_built(closed_with(run, :left)) }
  claim if result == "R close" { ground.can_be_built(closed_with(run, :right)) }

  if run.bays[run.bays.size - 1].corner is not none { return none }

  // Only one ending can leave the run heading east, as it began.
  (words, turn): (Str, Turn?) = match last.heading {
    :east => ("close", none)
    :south => ("L close", :left)
    :north => ("R close", :right)
    :west => return none
  }

  closed = closed_with(run, turn)
  plan = lay_out(closed)
  proof no_clash_is_no_collision(plan, closed)
  if plan.sections.size > scaffold.max_bays_and_returns { return none }
  if plan.last_frame == first_frame and plan.find_clash() is none { words } else { none }
}

// The run with `close` after its last bay, and any return before that. Neither is in the job's
// text, so they're given that bay's spot.
fn closed_with(take run: Run, turn: Turn?) -> Run {
  last = run.bays.size - 1
  spot = run.bays[last].spot
  var closed = Run { ..run, close: spot }
  closed.bays[last].corner = turn.map(way => Return { turn: way, spot })
  closed
}

fn why_not_closed(run: Run, last: Frame) -> Text {
  if closing_words(run, last) is some(words) { return "it needs a last return, as in `{words}`" }

  lefts = run.bays.count(bay => bay.corner is some(corner) and corner.turn == :left)
  rights = run.return_count() - lefts
  if (lefts - rights).abs() != 4 {
    return "it has {lefts} L and {rights} R, and going round takes exactly four more of one"
  }

  var gaps = List<Text>()
  Point { east, north } = last.left
  if east != 0 {
    gaps.push("{metres_text(east.abs())} {if east > 0 { "ahead of" } else { "behind" }}")
  }

  if north != 0 {
    gaps.push("{metres_text(north.abs())} {if north > 0 { "left of" } else { "right of" }}")
  }

  "it ends {gaps.join(" and ")} its start, as you face along the first bay"
}
