// Counts a run's parts. Ledgers are counted bay by bay. Standards and transoms are counted at the
// run's joints and ends, so that one which two bays share is counted once.
part proofs/parts

import ./ground
import ./scaffold { Bay, LiftRange, Metres, Run }

pub data Parts {
  standards: Map<Int, Int> = Map(),   // By their top lift.
  ledgers: Map<Metres, Int> = Map(),  // By their length.
  transoms: Int = 0,                  // All are as long as the scaffold is wide.
}

pub fn count(run: Run) -> Parts {
  claim if ground.can_be_built(run) { result.are_exact_for(run) }

  Parts {
    standards: count_standards(run),
    ledgers: count_ledgers(run),
    transoms: count_transoms(run),
  }
}

// The lifts of the bay that follows this one, unless the run ends here.
fn next_range(run: Run, index: Size) -> LiftRange? {
  require index < run.bays.size

  if index + 1 < run.bays.size { return run.bays[index + 1].lifts }
  if run.is_closed() { run.bays[0].lifts } else { none }
}

// The top lift of what stands at a bay's far end: a plain joint, a corner bay or the run's end.
fn top_lift_after(run: Run, index: Size) -> Int {
  require index < run.bays.size

  own = run.bays[index].lifts
  next = next_range(run, index) else return own.top
  max(own.top, next.top)
}

// A plain joint has a transom at each lift that either of its bays has. A corner bay has two at
// every lift, which leaves none for the bays beside it to add.
fn transoms_after(run: Run, index: Size) -> Int {
  require index < run.bays.size

  if run.bays[index].corner is not none { return 2 * top_lift_after(run, index) }

  own = run.bays[index].lifts
  next = next_range(run, index) else return own.count()
  in_both = max(0, min(own.top, next.top) - max(own.lowest, next.lowest) + 1)
  own.count() + next.count() - in_both
}

// A frame is two standards, with transoms between them. The two frames of a corner bay share its
// inner standard, and it has an outer one besides, which again makes two for each.
fn frames_after(bay: Bay) -> Int {
  if bay.corner is none { 1 } else { 2 }
}

fn count_standards(run: Run) -> Map<Int, Int> {
  // There's one standard wherever a bay or corner bay needs one, as tall as the tallest of them.
  claim every top: Int {
    if ground.can_be_built(run) { (result.get(top) else 0) == standards_needed(run, top) }
  } by {
    joints_are_the_standards(run, run.bays.size, top)
  }

  var standards = Map<Int, Int>()
  if not run.is_closed() { standards[run.bays[0].lifts.top] = 2 }
  for index, bay in run.bays {
    invariant every top: Int {
      (standards.get(top) else 0) == standards_at_joints(run, index, top)
    }

    standards.get_or_insert(top_lift_after(run, index), 0) += 2 * frames_after(bay)
  }

  standards
}

fn count_ledgers(run: Run) -> Map<Metres, Int> {
  // Every bay and corner bay has two ledgers of its own length at each lift that it has.
  claim every length: Metres {
    (result.get(length) else 0) == ledgers_of_length(run, run.bays.size, length)
  }

  var ledgers = Map<Metres, Int>()
  for index, bay in run.bays {
    invariant every length: Metres {
      (ledgers.get(length) else 0) == ledgers_of_length(run, index, length)
    }

    ledgers.get_or_insert(bay.length, 0) += 2 * bay.lifts.count()
    if bay.corner is not none {
      ledgers.get_or_insert(run.width, 0) += 2 * top_lift_after(run, index)
    }
  }

  ledgers
}

fn count_transoms(run: Run) -> Int {
  // Every bay and corner bay has two transoms at each lift that it has, and one that two share
  // counts once.
  claim result == transoms_needed(run, run.bays.size)

  var transoms: Int = if run.is_closed() { 0 } else { run.bays[0].lifts.count() }
  for index in 0..run.bays.size {
    // The transoms at the near end of the next bay are already counted.
    invariant transoms
      == transoms_needed(run, index)
        + lift_count(run, bay_at(run, index))
        - lift_count(run, bay_at(run, run.bays.size))

    transoms += transoms_after(run, index)
  }

  transoms
}

// The rest of this file defines the terms that the claims use.

pub spec fn Parts.are_exact_for(self, run: Run) -> Bool {
  bays = run.bays.size
  (every top: Int { (@standards.get(top) else 0) == standards_needed(run, top) })
    and (every length: Metres {
      (@ledgers.get(length) else 0) == ledgers_of_length(run, bays, length)
    })
    and @transoms == transoms_needed(run, bays)
}

spec fn standards_needed(run: Run, top: Int) -> Int {
  ground.standards(run).count(place => ground.must_reach(run, place, top))
}

// One past the last bay is the first again if the run is closed, and otherwise bare ground.
spec fn bay_at(run: Run, index: Int) -> ground.Section {
  is_first_again = run.close is not none and index == run.bays.size
  ground.Section { bay: if is_first_again { 0 } else { index }, is_corner: false }
}

// Where the run doesn't turn, this has no lifts.
spec fn corner_after(index: Int) -> ground.Section {
  ground.Section { bay: index, is_corner: true }
}

spec fn turns_after(run: Run, index: Int) -> Bool {
  run.bays.get(index) is some(bay) and bay.corner is not none
}

// These two go through the lifts one by one.
spec fn lift_count(run: Run, section: ground.Section) -> Int {
  shared_lift_count(run, section, section)
}

spec fn shared_lift_count(run: Run, a: ground.Section, b: ground.Section) -> Int {
  // Where neither is open, only their top lifts matter.
  claim if ground.has_lift(run, a, 1) and ground.has_lift(run, b, 1) {
    result == min(ground.top_lift(run, a), ground.top_lift(run, b))
  }

  // The proofs use this closed form of the count.
  claim result == overlap(run, a, b, ground.top_lift(run, a)) by {
    lifts_overlap(run, a, b, ground.top_lift(run, a))
  }

  range_list(1, ground.top_lift(run, a) + 1)
    .count(lift => ground.has_lift(run, a, lift) and ground.has_lift(run, b, lift))
}

spec fn ledgers_of_length(run: Run, done: Int, length: Metres) -> Int {
  range_list(0, done).sum(at => {
    has_length = run.bays.get(at) is some(bay) and bay.length == length
    own = if has_length { 2 * lift_count(run, bay_at(run, at)) } else { 0 }
    own + if run.width == length { 2 * lift_count(run, corner_after(at)) } else { 0 }
  })
}

// Counts those of the first `done` bays and their corner bays, less those shared with what follows.
spec fn transoms_needed(run: Run, done: Int) -> Int {
  range_list(0, done).sum(at => transoms_apart(run, at) - transoms_shared(run, at))
}

// What a bay, and any corner bay after it, would need if each stood alone.
spec fn transoms_apart(run: Run, index: Int) -> Int {
  2 * lift_count(run, bay_at(run, index)) + 2 * lift_count(run, corner_after(index))
}

// Two neighbours share a transom at each lift that both have.
spec fn transoms_shared(run: Run, index: Int) -> Int {
  own = bay_at(run, index)
  next = bay_at(run, index + 1)
  corner = corner_after(index)
  if turns_after(run, index) {
    shared_lift_count(run, own, corner) + shared_lift_count(run, corner, next)
  } else {
    shared_lift_count(run, own, next)
  }
}
