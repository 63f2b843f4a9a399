// Checks that a run could be built: that it closes if it's said to, and doesn't run into itself.
part layout/plan, layout/clashes, layout/advice, proofs/layout

import ./ground
import ./scaffold { Metres, Mistake, Return, Run, Spot, Turn, metres_text, tube_thickness }

// Fails with a Mistake if the run couldn't be built as it's written.
pub fn check(run: Run) {
  claim succeeds == ground.can_be_built(run)
  claim if fails Mistake { spot, .. } {
    if ground.closes_if_said_to(run) {
      any section: ground.Section {
        ground.is_first_to_collide(run, section) and ground.is_written_at(run, section, spot)
      }
    } else {
      run.close == spot
    }
  }

  plan = lay_out(run)
  fault = find_fault(run, plan) else return
  match fault {
    :not_closed(spot) => fail Mistake { spot, message: not_closed_message(run, plan) }
    :clash(earlier, later) => {
      proof first_clash_is_first_collision(plan, run, earlier, later)
      message = clash_message(run, plan, earlier, later)
      fail Mistake { spot: plan.sections[later].spot, message }
    }
  }
}

type Fault =
  | not_closed(close: Spot)
  | clash(earlier: Size, later: Size)  // Their positions among the plan's sections.

// The one test of a layout, both for the job as it's written and for an ending that's offered.
fn find_fault(run: Run, plan: Plan) -> Fault? {
  proved require plan.shows(run)
  claim (result is none) == ground.can_be_built(run)

  proof no_clash_is_no_collision(plan, run)
  if run.close is some(spot) and plan.last_frame != first_frame { return :not_closed(spot) }
  (earlier, later) = try plan.find_clash()
  :clash(earlier, later)
}
