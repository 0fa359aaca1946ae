// The warning that going back has left some buckets unrestored.

import ./requests { Request }
import ./state { State }
import ./steps

// Going back to `step` left `unrestored` buckets with another owner. `last_step` is the saved
// file's.
pub data Warning { unrestored: Int, step: Int, last_step: Int }

pub Warning is Shown {
  fn text(self) -> LogLine {
    what: LogLine = "--back-to restored the counts, but left {@unrestored} of the buckets with another owner than at that step, since no more move than the counts require"
    way_out: LogLine = "Going back one step at a time restores every bucket, but traffic passes through each of those steps"
    "{what}. {way_out}. On the saved file, start with --back-to {@last_step - 1} and count down to {@step}."
  }
}

pub fn find(request: Request, saved: State) -> Warning? {
  :go_back(step) = request else return none
  unrestored = saved.count_changed_since(step)
  if unrestored == 0 { return none }
  Warning { unrestored, step, last_step: steps.last_step(saved.all_histories()) }
}
