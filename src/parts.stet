// Counts a run's parts. Standards and transoms belong to the joints and ends of the run, and not to
// its bays, so there's never a shared piece to take away again.
import ./scaffold { Bay, Metres, Run }

pub data Parts {
  standards: Map<Int, Int> = Map(),   // By their height in lifts.
  ledgers: Map<Metres, Int> = Map(),  // By their length.
  transoms: Int = 0,                  // All are as long as the scaffold is wide.
}

pub fn count(run: Run) -> Parts {
  Parts {
    standards: count_standards(run),
    ledgers: count_ledgers(run),
    transoms: count_transoms(run),
  }
}

// The height of what stands at a bay's far end: a plain joint, a corner bay or the end of the run.
fn lifts_after(run: Run, index: Size) -> Int {
  require index < run.bays.size

  own = run.bays[index].lifts
  if index + 1 < run.bays.size { return max(own, run.bays[index + 1].lifts) }
  if run.is_closed() { max(own, run.bays[0].lifts) } else { own }
}

// A frame is two standards, with a transom between them at each lift. The two frames of a corner
// bay share its inner standard, and it has an outer one besides, which again makes two for each.
fn frames_after(bay: Bay) -> Int {
  if bay.corner is none { 1 } else { 2 }
}

fn count_standards(run: Run) -> Map<Int, Int> {
  var standards = Map<Int, Int>()
  if not run.is_closed() { standards[run.bays[0].lifts] = 2 }
  for index, bay in run.bays {
    standards.get_or_insert(lifts_after(run, index), 0) += 2 * frames_after(bay)
  }

  standards
}

fn count_ledgers(run: Run) -> Map<Metres, Int> {
  var ledgers = Map<Metres, Int>()
  for index, bay in run.bays {
    ledgers.get_or_insert(bay.length, 0) += 2 * bay.lifts
    if bay.corner is not none {
      ledgers.get_or_insert(run.width, 0) += 2 * lifts_after(run, index)
    }
  }

  ledgers
}

fn count_transoms(run: Run) -> Int {
  var transoms: Int = if run.is_closed() { 0 } else { run.bays[0].lifts }
  for index, bay in run.bays { transoms += frames_after(bay) * lifts_after(run, index) }
  transoms
}
