part of shares

// True if everyone has a bucket, the shortfalls are up to date, and no bucket that its owner could
// spare would be closer to a share somewhere else, or just as close at an earlier version.
spec fn is_fair(shares: [Share], weights: [Integer], total: Int, buckets: Int) -> Bool {
  shares.size == weights.size
    and every at, share in shares {
      share.count >= 1
        and share.shortfall.value() == weights[at].value() * buckets - share.count * total
    }
    and every to, taker in shares {
      every from, giver in shares {
        gap = taker.shortfall.value() - giver.shortfall.value()
        giver.count <= 1 or gap < total or (gap == total and from < to)
      }
    }
}

// True if every count is less than one bucket away from its share.
spec fn is_rounded(shares: [Share], total: Int) -> Bool {
  every share in shares { -total < share.shortfall.value() < total }
}

proof fn shortfalls_add_up(shares: [Share], weights: [Integer], total: Int, buckets: Int) {
  require shares.size == weights.size
  require every at, share in shares {
    share.shortfall.value() == weights[at].value() * buckets - share.count * total
  }

  claim shares.sum(share => share.shortfall.value())
    == total_of(weights) * buckets - shares.sum(share => share.count) * total

  if shares.size > 0 {
    shortfalls_add_up(shares[..shares.size - 1], weights[..shares.size - 1], total, buckets)
  }
}

// While a bucket is left over, someone is below their share.
proof fn someone_is_short(shares: [Share], weights: [Integer], total: Int, buckets: Int) {
  require is_fair(shares, weights, total, buckets) and total == total_of(weights) and total > 0
  require shares.sum(share => share.count) < buckets
  claim any share in shares { share.shortfall.value() > 0 }

  shortfalls_add_up(shares, weights, total, buckets)
}

// Turns facts about shortfalls into the spec's terms: whole parts, fractions and weights.
proof fn what_fair_means(shares: [Share], weights: [Integer], total: Int, buckets: Int) {
  require is_fair(shares, weights, total, buckets) and total > 0 and buckets > 0
  require every weight in weights { weight.value() > 0 }
  claim if is_rounded(shares, total) {
    every at, weight in weights {
      0 <= shares[at].count - whole_part(weight, total, buckets) <= 1
    }
  }

  claim every i, lucky in weights {
    every j, other in weights {
      if shares[i].count > max(whole_part(lucky, total, buckets), 1)
          and shares[j].count <= whole_part(other, total, buckets) {
        fraction(lucky, total, buckets) >= fraction(other, total, buckets)
      }
    }
  }

  claim every i, heavy in weights {
    every j, light in weights {
      if heavy.value() > light.value() { shares[i].count >= shares[j].count }
    }
  }
}
