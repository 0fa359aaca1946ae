// Works out how many buckets each version gets. Versions are known here only by their position.
//
// The arithmetic is exact. A version's proportional share is weight * buckets / total weight, and
// everything is multiplied by the total weight, so that no fraction is ever rounded.

import big { Integer }

pub spec fn total_of(weights: [Integer]) -> Int { weights.sum(weight => weight.value()) }

// How far `count` is below a version's proportional share, times the total weight. It's negative
// for a count that is above the share.
pub spec fn shortfall_of(weight: Int, count: Int, total: Int, buckets: Int) -> Int {
  weight * buckets - count * total
}

type Share { count: Int, shortfall: Integer }

// Returns a count for each weight, by the largest remainder method, with a minimum of one.
// A tie favors the earlier version.
pub fn apportion(weights: [Integer], buckets: Size) -> List<Int> {
  proved require 1 <= weights.size <= buckets
  proved require every weight in weights { weight.value() > 0 }

  total = add_up(weights)
  var shares = weights.map(weight => first_share(weight, total, buckets))
  given = shares.sum(share => share.count)

  // Leftover buckets go to the biggest fractions. A version that was raised to the minimum is above
  // its share already, so it has had its turn.
  for _ in given..buckets {
    edit share = shares[furthest_below(shares)]
    share.count += 1
    share.shortfall = share.shortfall.sub(total)
  }

  // If the minimums took more than was left over, other versions have to give buckets up.
  for _ in buckets..given {
    edit share = shares[furthest_above(shares)]
    share.count -= 1
    share.shortfall = share.shortfall.add(total)
  }

  shares.map(share => share.count)
}

fn add_up(weights: [Integer]) -> Integer {
  var total = Integer.from_int(0)
  for weight in weights { total = total.add(weight) }
  total
}

// The whole part of a version's proportional share, or one bucket if that's more.
fn first_share(weight: Integer, total: Integer, buckets: Size) -> Share {
  exact = weight.mul_int(buckets)
  division = exact.div_rem_floor(total) else panic("the total weight is positive")
  whole = division.quotient.to_int() else panic("a share is at most all of the buckets")
  count = max(whole, 1)
  Share { count, shortfall: exact.sub(total.mul_int(count)) }
}

// Finds the version that is furthest below its share, or the first of several.
fn furthest_below(shares: [Share]) -> Size {
  var best = 0
  for at, share in shares {
    if share.shortfall.compare(shares[best].shortfall) > 0 { best = at }
  }

  best
}

// Among the versions that can spare a bucket, finds the one that is furthest above its share, or
// the last of several.
fn furthest_above(shares: [Share]) -> Size {
  var best = 0
  for at, share in shares {
    if share.count <= 1 { continue }
    if shares[best].count <= 1 or share.shortfall.compare(shares[best].shortfall) <= 0 { best = at }
  }

  best
}
