// Checks that a run could be built: that it closes if it's said to, and doesn't run into itself.
part layout/plan, layout/clashes, layout/advice, proofs/layout

import ./ground
import ./scaffold { Metres, Mistake, Return, Run, Spot, Turn, metres_text, tube_thickness }

// Fails with a Mistake if the run couldn't be built as it's written.
pub fn check(run: Run) {
  claim succeeds == ground.can_be_built(run)
  claim if fails Mistake { spot, .. } {
    if ground.closes_if_said_to(run) {
      any section: ground.Section {
        ground.is_first_to_collide(run, section) and ground.is_written_at(run, section, spot)
      }
    } else {
      run.close == spot
    }
  }

  plan = lay_out(run)
  proof no_clash_is_no_collision(plan, run)
  if run.close is some(spot) and plan.last_frame != first_frame {
    fail Mistake { spot, message: "the run doesn't close: {why_not_closed(run, plan.last_frame)}" }
  }

  if plan.find_clash() is some((earlier, later)) {
    proof first_clash_is_first_collision(plan, run, earlier, later)
    var message = "{plan.sections[later].name()} runs into {plan.sections[earlier].name()}"
    if not run.is_closed() and closing_words(run, plan.last_frame) is some(words) {
      message += "; if the run joins its start, end it with `{words}`"
    }

    fail Mistake { spot: plan.sections[later].spot, message }
  }
}
