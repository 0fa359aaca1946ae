// Says what each step of a rollout did.

import ./allocation { Assignment }
import ./report
import ./state { State }
import ./steps

// Each step's number and report, oldest first, with a blank line between steps.
pub fn describe(held: State) -> Text {
  histories = held.all_histories()
  var text = "", before: Assignment? = none
  for step in 1..steps.last_step(histories) + 1 {
    owners = steps.owners_at(histories, step)
    if step > 1 { text.add("\n") }
    text.add("Step {step}\n{report.describe(before, owners)}")
    before = owners
  }

  text
}
