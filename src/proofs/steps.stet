part of steps

proof fn a_step_is_added(
  later: List<History>,
  earlier: List<History>,
  before: [Text],
  after: [Text],
) {
  spec last = last_step(earlier)

  require lead_to(earlier, before)
    and is_added(later, earlier, before, after, last_step(earlier) + 1, after.size)
  require every owner in after { weights.is_version_name(owner) }

  claim lead_to(later, after) and extends(later, earlier)
  claim last_step(later) == last + Int(before != after)

  prove every bucket, entries in later { history.is_sound(entries, after[bucket]) }
  prove every bucket, entries in later { up_to(entries, last) == earlier[bucket] } by {
    prove up_to(earlier[bucket], last) == earlier[bucket]
  }

  prove every step in 1..last + 1 { records(later, step) } by { prove records(earlier, step) }
  prove every entries in later {
    every entry in entries { entry.step <= last + 1 }
  }

  if before == after { prove later == earlier } else { prove records(later, last + 1) }
}

spec fn has_stays_below(stays: [Stay], histories: List<History>, end: Int) -> Bool {
  every bucket, entries in histories {
    bucket >= end or every at in 1..entries.size { stays.has(stay_before(at, entries, bucket)) }
  }
}
