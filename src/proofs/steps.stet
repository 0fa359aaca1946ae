part of steps

proof fn a_step_is_added(
  later: List<History>,
  earlier: List<History>,
  before: [Text],
  after: [Text],
) {
  spec last = last_step(earlier)

  require lead_to(earlier, before)
    and is_added(later, earlier, before, after, last_step(earlier) + 1)
  require every owner in after { weights.is_version_name(owner) }

  claim lead_to(later, after) and extends(later, earlier)
  claim last_step(later) == last + Int(before != after)

  prove every bucket, entries in later { up_to(entries, last) == earlier[bucket] } by {
    prove up_to(earlier[bucket], last) == earlier[bucket]
  }

  prove every step in 1..last + 1 { records(later, step) } by { prove records(earlier, step) }
}

spec fn has_stays_below(stays: [Stay], histories: List<History>, end: Int) -> Bool {
  every bucket, entries in histories {
    bucket >= end or every at in 1..entries.size { stays.has(stay_before(at, entries, bucket)) }
  }
}

// The stays that a step ended come before all others.
pub proof fn the_last_step_comes_first(
  stays: List<Stay>,
  later: List<History>,
  earlier: List<History>,
  before: [Text],
  after: [Text],
) {
  spec step = last_step(earlier) + 1

  require lead_to(earlier, before)
    and is_added(later, earlier, before, after, last_step(earlier) + 1)
  require are_past_stays(stays, later)

  claim placement.starts_by_undoing(stays, before, after)

  // The stays are in order of latest end, so that step's are the first `count`.
  count = stays.find_where(stay => stay.ended < step) else stays.size
  prove every bucket, owner in before {
    after[bucket] == owner or any stay in stays[..count] { stay.bucket == bucket }
  }
}

// A bucket's owner at any step is its present one, or that of a past stay.
pub proof fn every_step_offers_returns(
  stays: List<Stay>,
  histories: List<History>,
  owners: [Text],
  step: Int,
) {
  require lead_to(histories, owners) and are_past_stays(stays, histories)
  claim if owners_at(histories, step) returns target {
    restoration.offer_returns(stays, target, owners)
  }
}
