// Shows that counting standards by joints gives those that stand on the ground.
part of parts

proof fn far_end_has_two(run: Run, section: ground.Section, height: Int) {
  require ground.can_be_built(run)
  claim ground.raised_by(run, section).count(place => ground.needs_height(run, place, height))
    == if ground.has_section(run, section) and taller_of_pair(run, section.bay) == height {
      2
    } else {
      0
    }

  if ground.has_section(run, section) {
    far = ground.rectangle(run, section).far
    ground.height_at_far_end(run, far.left, section, height)
    ground.height_at_far_end(run, far.right, section, height)
  }
}

proof fn joints_are_the_standards(run: Run, done: Int, height: Int) {
  require ground.can_be_built(run), 0 <= done <= run.bays.size
  claim standards_of_height(run, done, height)
    == ground.standards_before(run, done).count(place => ground.needs_height(run, place, height))
  decreases done

  if done > 0 {
    joints_are_the_standards(run, done - 1, height)
    far_end_has_two(run, ground.Section { bay: done - 1, is_corner: false }, height)
    far_end_has_two(run, ground.Section { bay: done - 1, is_corner: true }, height)
  } else if run.close is none {
    ground.height_at_start(run, ground.near_end(run, 0).left, height)
    ground.height_at_start(run, ground.near_end(run, 0).right, height)
  }
}

// Of the lifts up to `limit`, these are from the higher of the two lowest to the lower of the tops.
proof fn lifts_overlap(run: Run, a: ground.Section, b: ground.Section, limit: Int) {
  require limit >= 0
  claim range_list(1, limit + 1)
      .count(lift => ground.has_lift(run, a, lift) and ground.has_lift(run, b, lift))
    == overlap(run, a, b, limit)
  decreases limit

  if limit > 0 { lifts_overlap(run, a, b, limit - 1) }
}

spec fn overlap(run: Run, a: ground.Section, b: ground.Section, limit: Int) -> Int {
  if not ground.has_section(run, a) or not ground.has_section(run, b) { return 0 }
  top = min(limit, min(ground.lifts(run, a), ground.lifts(run, b)))
  max(0, top - max(ground.lowest_lift(run, a), ground.lowest_lift(run, b)) + 1)
}
