fn counts_for(weights: [Int], buckets: Size) -> List<Int> {
  apportion(weights.map(weight => Integer.from_int(weight)), buckets)
}

test "leftover buckets go to the biggest fractions" {
  expect counts_for([95, 5], 10_000) == [9500, 500]
  expect counts_for([1, 2, 4], 10_000) == [1429, 2857, 5714]
  expect counts_for([47, 16, 37], 10) == [5, 1, 4]
  expect counts_for([7], 10_000) == [10_000]
}

test "a tie favors the earlier version" {
  expect counts_for([1, 1, 1], 10_000) == [3334, 3333, 3333]
  expect counts_for([99_999, 99_999, 1, 1, 1], 10_000) == [4999, 4998, 1, 1, 1]
}

test "the minimum comes out of a leftover bucket before anyone's whole part" {
  expect counts_for([50_000, 49_996, 4], 10_000) == [5000, 4999, 1]
  expect counts_for([99_998, 1, 1], 10_000) == [9998, 1, 1]
}

test "the minimums are paid for evenly, and not by one version" {
  expect counts_for([1_000_000, 1_000_000, 1, 1, 1, 1, 1, 1], 10_000)[..2] == [4997, 4997]
  expect counts_for([9_000_000, 1_000_000, 1, 1, 1, 1, 1, 1], 10_000)[..2] == [8997, 997]
}

test "nobody gives up their only bucket" {
  expect counts_for([1000, 250, 1, 1, 1], 5) == [1, 1, 1, 1, 1]
}

test "weights too large for an Int are told apart" {
  huge = Integer.from_int(10).pow(40)
  expect apportion([huge, huge.add_int(1), huge], 10_000) == [3333, 3334, 3333]
}

// The spec's steps in the spec's order: whole parts, then leftovers, and only then the minimum.
fn model_counts(weights: [Int], buckets: Int) -> List<Int> {
  total = weights.sum()
  var counts = weights.map(weight => weight * buckets / total)
  positions = List.filled_by(weights.size, at => at)
  by_fraction = positions.sorted_by(at => (-(weights[at] * buckets % total), at))
  leftover = buckets - counts.sum()
  for at in by_fraction[..leftover] { counts[at] += 1 }

  while counts.find(0) is some(empty) {
    donor = positions
        .filter(at => counts[at] > 1)
        .max_by(at => (counts[at] * total - weights[at] * buckets, at))
      else panic("there are enough buckets")
    counts[donor] -= 1
    counts[empty] += 1
  }

  counts
}

test "every small request matches the model" {
  choices = [1, 2, 3, 10, 37]
  for a in choices {
    for b in choices {
      for c in choices {
        for d in choices {
          for buckets in 4..=12 {
            expect counts_for([a, b, c, d], buckets) == model_counts([a, b, c, d], buckets)
          }
        }
      }
    }
  }
}

test "generated requests match the model" (first: u32, others: List<u32>, spare: u8) {
  weights = [Int(first) + 1] + others.map(weight => Int(weight) + 1)
  for buckets in [weights.size + spare, 10_000] {
    expect counts_for(weights, buckets) == model_counts(weights, buckets)
  }
}
