// Shows that counting standards by joints gives those that stand on the ground, and how many lifts
// two sections share.
part of parts

// Counts those at the run's start, and at the far ends of its first `done` bays.
spec fn standards_at_joints(run: Run, done: Int, top: Int) -> Int {
  at_start = if run.close is none and top_lift_at(run, 0) == top { 2 } else { 0 }
  at_start + range_list(0, done).sum(at => {
    if top_lift_of_pair(run, at) != top { 0 } else if turns_after(run, at) { 4 } else { 2 }
  })
}

spec fn top_lift_at(run: Run, index: Int) -> Int { ground.top_lift(run, bay_at(run, index)) }

spec fn top_lift_of_pair(run: Run, index: Int) -> Int {
  max(top_lift_at(run, index), top_lift_at(run, index + 1))
}

proof fn far_end_has_two(run: Run, section: ground.Section, top: Int) {
  require ground.can_be_built(run)
  claim ground.raised_by(run, section).count(place => ground.must_reach(run, place, top))
    == if ground.has_section(run, section) and top_lift_of_pair(run, section.bay) == top {
      2
    } else {
      0
    }

  if ground.has_section(run, section) {
    far = ground.rectangle(run, section).far
    ground.top_lift_at_far_end(run, far.left, section, top)
    ground.top_lift_at_far_end(run, far.right, section, top)
  }
}

proof fn joints_are_the_standards(run: Run, done: Int, top: Int) {
  require ground.can_be_built(run), 0 <= done <= run.bays.size
  claim standards_at_joints(run, done, top)
    == ground.standards_before(run, done).count(place => ground.must_reach(run, place, top))
  decreases done

  if done > 0 {
    joints_are_the_standards(run, done - 1, top)
    far_end_has_two(run, ground.Section { bay: done - 1, is_corner: false }, top)
    far_end_has_two(run, ground.Section { bay: done - 1, is_corner: true }, top)
  } else if run.close is none {
    ground.top_lift_at_start(run, ground.near_end(run, 0).left, top)
    ground.top_lift_at_start(run, ground.near_end(run, 0).right, top)
  }
}

// Of the lifts up to `limit`, these are from the higher of the two lowest to the lower of the tops.
proof fn lifts_overlap(run: Run, a: ground.Section, b: ground.Section, limit: Int) {
  require limit >= 0
  claim range_list(1, limit + 1)
      .count(lift => ground.has_lift(run, a, lift) and ground.has_lift(run, b, lift))
    == overlap(run, a, b, limit)
  decreases limit

  if limit > 0 { lifts_overlap(run, a, b, limit - 1) }
}

spec fn overlap(run: Run, a: ground.Section, b: ground.Section, limit: Int) -> Int {
  if not ground.has_section(run, a) or not ground.has_section(run, b) { return 0 }
  top = min(limit, min(ground.top_lift(run, a), ground.top_lift(run, b)))
  max(0, top - max(ground.lowest_lift(run, a), ground.lowest_lift(run, b)) + 1)
}
