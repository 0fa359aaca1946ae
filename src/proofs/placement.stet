part of placement

// If every move is into some group of versions from outside it, then there's one move for each
// bucket that the group gains, and no assignment with the same counts can do with fewer.
proof fn one_way_moves_are_fewest(before: [Text], after: [Text], in_group: fn(Text) -> Bool) {
  require before.size == after.size
  require every at, owner in after {
    owner == before[at] or (in_group(owner) and not in_group(before[at]))
  }

  claim moves_fewest(before, after)

  // `after` makes exactly one move for each bucket gained, and any other makes at least that many.
  gain_needs_moves(before, after, in_group)
  prove every other: List<Text> {
    if is_permutation(other, after) { moves(before, after) <= moves(before, other) }
  } by {
    gain_needs_moves(before, other, in_group)
  }
}

proof fn gain_needs_moves(before: [Text], after: [Text], in_group: fn(Text) -> Bool) {
  require before.size == after.size
  claim moves(before, after) >= after.count(in_group) - before.count(in_group)
  claim if every at, owner in after {
    owner == before[at] or (in_group(owner) and not in_group(before[at]))
  } {
    moves(before, after) == after.count(in_group) - before.count(in_group)
  }

  if before.size > 0 {
    last = before.size - 1
    gain_needs_moves(before[..last], after[..last], in_group)
  }
}
