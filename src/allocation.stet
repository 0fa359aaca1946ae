// Turns named weights, and perhaps a previous assignment, into a new assignment.

import big { Integer }
import ./placement { Counts }
import ./shares

pub const bucket_count = 10_000

// The version that owns each bucket.
pub type Assignment = List<Text> where it.size == bucket_count

// Only the ratios between amounts matter.
pub data Weight { version: Text, amount: Integer }

pub type Refusal = listed_twice(version: Text) | no_positive_weight | too_many_versions(count: Int)

pub Refusal is Shown {
  fn text(self) -> LogLine {
    match self {
      :listed_twice(version) => "{version} is listed twice: give each version one weight"
      :no_positive_weight => "no version has a positive weight, so the buckets would have no owner"
      :too_many_versions(count) =>
        "{count} versions each need a bucket, but there are only {bucket_count} buckets"
    }
  }
}

pub fn allocate(weights: [Weight], previous: Assignment?) -> Assignment {
  // Everything after this sees the versions in order of name, however they were listed.
  counts = count_buckets(weights.sorted_by(weight => weight.version))
  if previous is some(owners) {
    placement.rearrange(owners, counts)
  } else {
    placement.lay_out(counts)
  }
}

fn count_buckets(by_name: [Weight]) -> Counts {
  for at in 1..by_name.size {
    version = by_name[at].version
    if version == by_name[at - 1].version { fail Refusal.listed_twice(version) }
  }

  live = by_name.filter(weight => weight.amount.sign() > 0)
  if live.is_empty() { fail Refusal.no_positive_weight }
  if live.size > bucket_count { fail Refusal.too_many_versions(live.size) }

  var counts = Counts()
  for at, count in shares.apportion(live.map(weight => weight.amount), bucket_count) {
    counts[live[at].version] = count
  }

  counts
}
