// Works out how many buckets each version gets. Versions are known here only by their position.
//
// The arithmetic is exact. A version's proportional share is weight * buckets / total weight, and
// everything is multiplied by the total weight, so that no fraction is ever rounded.

import big { Integer }

part proofs/shares

pub spec fn total_of(weights: [Integer]) -> Int { weights.sum(weight => weight.value()) }

// The whole part of a weight's proportional share.
pub spec fn whole_part(weight: Integer, total: Int, buckets: Int) -> Int {
  if total > 0 { weight.value() * buckets / total } else { 0 }
}

// The rest of that share, times the total weight.
pub spec fn fraction(weight: Integer, total: Int, buckets: Int) -> Int {
  weight.value() * buckets - whole_part(weight, total, buckets) * total
}

// True if there are enough buckets for everyone's whole part and everyone's minimum.
pub spec fn whole_parts_fit(weights: [Integer], buckets: Int) -> Bool {
  total = total_of(weights)
  weights.sum(weight => max(whole_part(weight, total, buckets), 1)) <= buckets
}

// How far `count` is above a weight's proportional share, times the total weight.
pub spec fn excess(count: Int, weight: Integer, total: Int, buckets: Int) -> Int {
  count * total - weight.value() * buckets
}

// True if no bucket that its owner could spare belongs with another version. It would belong there
// if that version, with it, were less far above its share, or just as far but earlier.
pub spec fn is_settled(counts: [Int], weights: [Integer], buckets: Int) -> Bool {
  total = total_of(weights)
  counts.size == weights.size and every owner in 0..counts.size {
    every other in 0..counts.size {
      kept = excess(counts[owner], weights[owner], total, buckets)
      given = excess(counts[other] + 1, weights[other], total, buckets)
      counts[owner] <= 1 or kept < given or (kept == given and owner < other)
    }
  }
}

// `shortfall` is how far `count` is below the version's proportional share, times the total weight.
// It's negative for a count that is above the share.
type Share { count: Int, shortfall: Integer }

// Counts that may not add up to `buckets` yet.
type Draft { weights: List<Integer>, total: Integer, buckets: Size, shares: List<Share> }
  claim @total.value() == total_of(@weights) and @total.value() > 0
  claim is_fair(@shares, @weights, @total.value(), @buckets)

// Returns a count for each weight, by the largest remainder method, with a minimum of one.
// A tie favors the earlier version.
pub fn apportion(weights: [Integer], buckets: Size) -> List<Int> {
  proved require 1 <= weights.size <= buckets
  proved require every weight in weights { weight.value() > 0 }
  spec sum = total_of(weights)

  claim result.size == weights.size and result.sum() == buckets
  claim every count in result { count >= 1 }

  // Everyone gets their whole part, or one more, unless the minimums make that impossible. Then
  // nobody gets a leftover bucket.
  claim if whole_parts_fit(weights, buckets) {
    every at, weight in weights { 0 <= result[at] - whole_part(weight, sum, buckets) <= 1 }
  } else {
    every at, weight in weights { result[at] <= max(whole_part(weight, sum, buckets), 1) }
  }

  // Apart from a minimum, a leftover bucket never passes over a bigger fraction.
  claim every i, lucky in weights {
    every j, other in weights {
      if result[i] > max(whole_part(lucky, sum, buckets), 1)
          and result[j] <= whole_part(other, sum, buckets) {
        fraction(lucky, sum, buckets) >= fraction(other, sum, buckets)
      }
    }
  }

  // Nobody is left with fewer buckets than a version that has less weight.
  claim every i, heavy in weights {
    every j, light in weights {
      if heavy.value() > light.value() { result[i] >= result[j] }
    }
  }

  // This decides who covers the minimums, and who wins a tie.
  claim is_settled(result, weights, buckets)

  // Versions of the same weight share the cost: they're at most a bucket apart, the earlier ahead.
  claim every later in 0..weights.size {
    every earlier in 0..later {
      if weights[earlier].value() == weights[later].value() {
        0 <= result[earlier] - result[later] <= 1
      }
    }
  }

  var draft = Draft.new(weights, buckets)
  if draft.given() <= buckets { draft.give_leftovers() } else { draft.cover_minimums() }

  proof what_fair_means(draft.shares, weights, sum, buckets)
  draft.shares.map(share => share.count)
}

// The claims on `apportion` leave no choice, since only one list of counts meets them.
pub proof fn only_one_answer(a: [Int], b: [Int], weights: [Integer], buckets: Size) {
  require total_of(weights) > 0 and a.sum() == buckets and b.sum() == buckets
  require every count in a { count >= 1 }, every count in b { count >= 1 }
  require is_settled(a, weights, buckets) and is_settled(b, weights, buckets)
  claim a == b

  // They can't disagree on whether `i` or `j` gets a bucket, and their totals are the same.
  prove every i in 0..a.size {
    every j in 0..a.size { a[i] <= b[i] or a[j] >= b[j] }
  }
}

// Gives each version the whole part of its share, or one bucket if that's more.
fn Draft.new(weights: [Integer], buckets: Size) -> Draft {
  proved require 1 <= weights.size <= buckets
  proved require every weight in weights { weight.value() > 0 }
  claim result.weights == weights and result.buckets == buckets
  claim every at, share in result.shares {
    share.count == max(whole_part(weights[at], total_of(weights), buckets), 1)
  }

  claim is_rounded(result.shares, total_of(weights))
  claim whole_parts_fit(weights, buckets) == (result.shares.sum(share => share.count) <= buckets)

  total = add_up(weights)
  var shares = List<Share>()
  for weight in weights {
    invariant every share in shares { share.count == 1 or share.shortfall.value() >= 0 }

    shares.push(first_share(weight, total, buckets))
  }

  Draft { weights, total, buckets, shares }
}

fn Draft.given(self) -> Int { @shares.sum(share => share.count) }

// Leftover buckets go to the biggest fractions. A version that was raised to the minimum is above
// its share already, so it gets no more.
fn Draft.give_leftovers(edit self) {
  proved require @shares.sum(share => share.count) <= @buckets
  proved require is_rounded(@shares, @total.value())
  claim identical(self, Draft { ..old self, shares: @shares })
  claim @shares.sum(share => share.count) == @buckets and is_rounded(@shares, @total.value())

  for given in @given()..@buckets {
    // Always serving the largest shortfall is what keeps the draft fair.
    invariant is_fair(@shares, @weights, @total.value(), @buckets)
    invariant @shares.sum(share => share.count) == given and is_rounded(@shares, @total.value())

    proof someone_is_short(@shares, @weights, @total.value(), @buckets)
    edit share = @shares[furthest_below(@shares)]
    share.count += 1
    share.shortfall = share.shortfall.sub(@total)
  }
}

// The minimums took more than was left over, so other versions have to give buckets up.
fn Draft.cover_minimums(edit self) {
  proved require @shares.size <= @buckets <= @shares.sum(share => share.count)
  claim identical(self, Draft { ..old self, shares: @shares })
  claim @shares.sum(share => share.count) == @buckets
  claim every at, share in @shares { share.count <= (old @shares)[at].count }

  for given in reverse @buckets..@given() {
    invariant @shares.sum(share => share.count) == given

    edit share = @shares[furthest_above(@shares)]
    share.count -= 1
    share.shortfall = share.shortfall.add(@total)
  }
}

fn add_up(weights: [Integer]) -> Integer {
  claim result.value() == total_of(weights)

  var total = Integer.from_int(0)
  for weight in weights { total = total.add(weight) }
  total
}

fn first_share(weight: Integer, total: Integer, buckets: Size) -> Share {
  proved require weight.value() > 0 and total.value() > 0 and buckets > 0
  claim result.count == max(whole_part(weight, total.value(), buckets), 1)
  claim result.shortfall.value() == weight.value() * buckets - result.count * total.value()
  claim -total.value() < result.shortfall.value() < total.value()
  claim if result.count > 1 { result.shortfall.value() >= 0 }

  exact = weight.mul_int(buckets)
  division = exact.div_rem_floor(total) else panic("the total weight is positive")
  whole = division.quotient.to_int() else panic("a share is at most all of the buckets")
  count = max(whole, 1)
  Share { count, shortfall: exact.sub(total.mul_int(count)) }
}

// Finds the version that is furthest below its share, or the first of several.
fn furthest_below(shares: [Share]) -> Size {
  proved require shares.size > 0
  claim result < shares.size
  claim every share in shares { share.shortfall.value() <= shares[result].shortfall.value() }
  claim every at in 0..result {
    shares[at].shortfall.value() < shares[result].shortfall.value()
  }

  var best = 0
  for at, share in shares {
    if share.shortfall.compare(shares[best].shortfall) > 0 { best = at }
  }

  best
}

// Among the versions that can spare a bucket, finds the one that is furthest above its share, or
// the last of several.
fn furthest_above(shares: [Share]) -> Size {
  proved require any share in shares { share.count > 1 }
  claim result < shares.size and shares[result].count > 1
  claim every share in shares {
    if share.count > 1 { share.shortfall.value() >= shares[result].shortfall.value() }
  }

  claim every at in result + 1..shares.size {
    if shares[at].count > 1 {
      shares[at].shortfall.value() > shares[result].shortfall.value()
    }
  }

  var best = 0
  for at, share in shares {
    invariant every seen in shares[..at] {
      if seen.count > 1 {
        shares[best].count > 1 and seen.shortfall.value() >= shares[best].shortfall.value()
      }
    }

    if share.count <= 1 { continue }
    if shares[best].count <= 1 or share.shortfall.compare(shares[best].shortfall) <= 0 { best = at }
  }

  best
}
