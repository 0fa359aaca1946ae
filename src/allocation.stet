// Turns named weights, and perhaps a previous assignment, into a new assignment.

import big { Integer }
import ./placement { Counts, Stay }
import ./shares

pub const bucket_count = 10_000

// The version that owns each bucket.
pub type Assignment = List<Text> where it.size == bucket_count

// Only the ratios between amounts matter.
pub data Weight { version: Text, amount: Integer }

pub type Refusal = listed_twice(version: Text) | no_positive_weight | too_many_versions(count: Int)

pub Refusal is Shown {
  fn text(self) -> LogLine {
    match self {
      :listed_twice(version) => "{version} is listed twice: give each version one weight"
      :no_positive_weight => "no version has a positive weight, so the buckets would have no owner"
      :too_many_versions(count) =>
        "{count} versions each need a bucket, but there are only {bucket_count} buckets"
    }
  }
}

spec fn names_differ(weights: [Weight]) -> Bool { weights.all_distinct(weight => weight.version) }

pub spec fn is_possible(weights: [Weight]) -> Bool {
  names_differ(weights) and 1 <= weights.count(weight => weight.amount.value() > 0) <= 10_000
}

// `stays` are the past stays that buckets may go back to, with the first choice first.
pub fn allocate(weights: [Weight], previous: Assignment?, stays: [Stay] = []) -> Assignment {
  proved require placement.are_within(stays, bucket_count)
  claim succeeds == is_possible(weights)

  // The owners are exactly the versions that have a positive weight.
  claim if succeeds {
    every weight in weights { result.has(weight.version) == (weight.amount.value() > 0) }
  }

  claim if succeeds {
    every owner in result { weights.any(weight => weight.version == owner) }
  }

  claim if succeeds {
    result.size == 10_000 and placement.has_counts(result, count_buckets(live_versions(weights)))
  }

  claim if succeeds and previous is some(owners) {
    placement.is_one_way(owners, result) and placement.moves_fewest(owners, result)
  }

  // Given the weights from before the latest change, the buckets all go back.
  claim if succeeds and previous is some(owners) {
    every target: Assignment {
      if placement.has_counts(target, count_buckets(live_versions(weights)))
          and placement.is_one_way(target, owners)
          and placement.starts_by_undoing(stays, target, owners) {
        result == target
      }
    }
  }

  // Which buckets each version gets.
  claim if succeeds and previous is none { placement.in_name_order(result) }
  claim if succeeds and previous is some(owners) {
    returned = placement.after_returns(owners, count_buckets(live_versions(weights)), stays)
    placement.gives_up_highest(returned, result)
      and placement.arrives_in_order(returned, result)
      and every bucket, owner in returned { owner == owners[bucket] or result[bucket] == owner }
  }

  live = live_versions(weights)
  counts = count_buckets(live)
  owners = if previous is some(before) {
    placement.reassign(before, counts, stays)
  } else {
    placement.lay_out(counts)
  }

  prove every target: Assignment {
    if previous is some(before)
        and placement.has_counts(target, counts)
        and placement.is_one_way(target, before)
        and placement.starts_by_undoing(stays, target, before) {
      owners == target
    }
  } by {
    if previous is some(before) {
      placement.returns_undo_a_change(target, before, counts, stays)
    }
  }

  prove every name: Text { owners.has(name) == counts.has(name) }
  owners
}

// The versions that get buckets. They're in order of name, so that nothing after this can tell how
// they were listed.
fn live_versions(weights: [Weight]) -> List<Weight> {
  claim succeeds == is_possible(weights)
  claim if succeeds {
    result
      == weights.sorted_by(weight => weight.version).filter(weight => weight.amount.value() > 0)
  }

  claim if succeeds {
    is_possible(result)
      and every weight in result { weight.amount.value() > 0 and weights.has(weight) }
  }

  claim if succeeds {
    every weight in weights { weight.amount.value() <= 0 or result.has(weight) }
  }

  claim if succeeds {
    placement.in_name_order(result.map(weight => weight.version))
  }

  var seen = Set<Text>()
  for at, weight in weights {
    invariant names_differ(weights[..at])
    invariant every name: Text {
      seen.has(name) == any done in weights[..at] { done.version == name }
    }

    if seen.has(weight.version) { fail Refusal.listed_twice(weight.version) }
    seen.add(weight.version)
  }

  by_name = weights.sorted_by(weight => weight.version)
  live = by_name.filter(weight => weight.amount.sign() > 0)
  prove live == by_name.filter(weight => weight.amount.value() > 0)
  prove live.size == weights.count(weight => weight.amount.value() > 0)
  proof permutation_distinct(by_name, weights, weight => weight.version)
  prove names_differ(live)
  if live.is_empty() { fail Refusal.no_positive_weight }
  if live.size > bucket_count { fail Refusal.too_many_versions(live.size) }
  live
}

fn count_buckets(live: [Weight]) -> Counts {
  proved require names_differ(live) and 1 <= live.size <= bucket_count
  proved require every weight in live { weight.amount.value() > 0 }
  claim result.keys() == live.map(weight => weight.version)
  claim result.values() == shares.apportion(live.map(weight => weight.amount), 10_000)
  claim result.values().sum() == 10_000
  claim every name: Text {
    result.has(name) == any weight in live { weight.version == name }
  }

  claim every _, count in result { count >= 1 }

  sizes = shares.apportion(live.map(weight => weight.amount), bucket_count)
  var counts = Counts()
  for at, weight in live {
    invariant counts.keys() == live[..at].map(done => done.version)
      and counts.values() == sizes[..at]

    counts[weight.version] = sizes[at]
  }

  counts
}

// The same weights give the same assignment, in whatever order they're listed.
pub proof fn order_makes_no_difference(
  a: [Weight],
  b: [Weight],
  previous: Assignment?,
  stays: [Stay],
) {
  require is_permutation(a, b) and is_possible(a) and placement.are_within(stays, bucket_count)
  claim is_possible(b) and allocate(a, previous, stays) == allocate(b, previous, stays)

  permutation_distinct(a, b, weight => weight.version)
  prove a.sorted_by(weight => weight.version) == b.sorted_by(weight => weight.version)
  prove live_versions(a) == live_versions(b)
}
