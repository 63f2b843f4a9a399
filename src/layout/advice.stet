// Words the error for a layout that's refused, with an ending that would cure it if there is one.
part of layout

fn clash_message(run: Run, plan: Plan, earlier: Size, later: Size) -> Text {
  clash = "{plan.sections[later].name()} runs into {plan.sections[earlier].name()}"
  if run.is_closed() { return clash }
  ending = working_ending(run, plan) else return clash
  "{clash}; if the run joins its start, end it with `{ending.words()}`"
}

fn Section.name(self) -> Text {
  if @is_corner { "the return after bay {@bay_number}" } else { "bay {@bay_number}" }
}

fn not_closed_message(run: Run, plan: Plan) -> Text {
  why = missing_return(run, plan) else wrong_turns(run) else distance_from_start(plan)
  "the run doesn't close: {why}"
}

fn missing_return(run: Run, plan: Plan) -> Text? {
  ending = try working_ending(run, plan)
  match ending {
    :at_corner(_) => "it needs a last return, as in `{ending.words()}`"
    // This can't come back, since plain `close` is the ending that has just been refused.
    :along_wall => none
  }
}

fn wrong_turns(run: Run) -> Text? {
  lefts = run.bays.count(bay => bay.corner is some(corner) and corner.turn == :left)
  rights = run.return_count() - lefts
  if (lefts - rights).abs() == 4 { return none }
  "it has {lefts} L and {rights} R, and going round takes exactly four more of one"
}

fn distance_from_start(plan: Plan) -> Text {
  var gaps = List<Text>()
  Point { east, north } = plan.last_frame.left
  if east != 0 {
    gaps.push("{metres_text(east.abs())} {if east > 0 { "ahead of" } else { "behind" }}")
  }

  if north != 0 {
    gaps.push("{metres_text(north.abs())} {if north > 0 { "left of" } else { "right of" }}")
  }

  "it ends {gaps.join(" and ")} its start, as you face along the first bay"
}

// How a run can join its start after its last bay.
type Ending = along_wall | at_corner(Turn)

fn Ending.words(self) -> Text {
  match self {
    :along_wall => "close"
    :at_corner(turn) => "{turn.letter} close"
  }
}

// An ending that could be written after the last bay, and would make the layout pass.
fn working_ending(run: Run, plan: Plan) -> Ending? {
  claim if result is some(offered) { ground.can_be_built(closed_with(run, offered)) }

  if run.bays[run.bays.size - 1].corner is not none { return none }
  ending = try ending_from(plan.last_frame.heading)

  // The notation would refuse a return that took the run past its limit, so that's no cure.
  is_full = plan.sections.size >= scaffold.max_bays_and_returns
  if is_full and ending is :at_corner(_) { return none }

  closed = closed_with(run, ending)
  if find_fault(closed, lay_out(closed)) is none { ending } else { none }
}

// Only one ending can leave the run heading east, as it began.
table ending_from(last_heading: Heading) -> Ending? {
  :east  => :along_wall
  :south => :at_corner(:left)
  :north => :at_corner(:right)
  :west  => none
}

// The ending isn't in the job's text, so it's given the last bay's spot.
fn closed_with(take run: Run, ending: Ending) -> Run {
  last = run.bays.size - 1
  spot = run.bays[last].spot
  var closed = Run { ..run, close: spot }
  closed.bays[last].corner = match ending {
    :along_wall => none
    :at_corner(turn) => Return { turn, spot }
  }

  closed
}
