// Says what each step of a rollout did.

import ./allocation { Assignment }
import ./history { History }
import ./report
import ./state { State }
import ./steps

// Each step's number and report, oldest first, with a blank line between steps.
pub fn describe(held: State) -> Text {
  claim terminates

  var text = ""
  for at, summary in reports(held.all_histories()) {
    if at > 0 { text.add("\n") }
    text.add("Step {at + 1}\n{summary}")
  }

  text
}

fn reports(histories: List<History>) -> List<Text> {
  proved require histories.size == allocation.bucket_count and steps.are_rising(histories)
  claim result.size == steps.last_step(histories)
  claim every at, summary in result {
    if report_of(at + 1, histories) returns expected { summary == expected }
  }

  var summaries = List<Text>(), before: Assignment? = none
  for done in 0..steps.last_step(histories) {
    invariant if done == 0 { before is none } else { before == steps.owners_at(histories, done) }

    owners = steps.owners_at(histories, done + 1)
    summaries.push(report.describe(before, owners))
    before = owners
  }

  summaries
}

// What the log has to say of a step. `reports` looks up each step's owners only once.
fn report_of(step: Int, histories: List<History>) -> Text {
  proved require step >= 1
    and histories.size == allocation.bucket_count
    and steps.are_rising(histories)

  if step == 1 { return report.describe(none, steps.owners_at(histories, 1)) }
  report.describe(steps.owners_at(histories, step - 1), steps.owners_at(histories, step))
}
