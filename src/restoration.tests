import random
import ./samples { Rollout, Version, differences, names_of, owners_of, record_steps }
import ./steps

// `rollout` has the owners after each step, and is taken back to its first.
fn restored(rollout: [Str]) -> Text {
  past = rollout.map(letters => owners_of(letters))
  restore(past[past.size - 1], past[0], steps.past_stays(record_steps(past))).join("")
}

test "a version gets the buckets of the step that's restored, and not its latest ones" {
  expect restored(["aaab", "aabb", "aaba", "aaaa"]) == "aaab"
  expect restored(["abcd", "aaaa"]) == "abcd"
}

test "restoring a step moves no more buckets than its counts require" {
  expect restored(["aab", "aac", "abc"]) == "aba"
  expect restored(["ab", "aa", "ba"]) == "ba"
}

test "a bucket that already has its earlier owner stays, even if it's the highest or has a return" {
  expect restored(["mgs", "sms"]) == "gms"
  expect restored(["mgs", "mgg", "sms"]) == "gms"
}

test "the buckets that can't be restored go by their other returns, and then by the usual order" {
  expect restored(["mmgs", "gmgs", "ssmm"]) == "gsmm"
  expect restored(["mmgs", "ssmm"]) == "sgmm"
  expect restored(["mmhg", "ssmm"]) == "ghmm"
}

fn model_surplus(version: Text, owners: [Text], wanted: [Text]) -> Int {
  owners.count(name => name == version) - wanted.count(name => name == version)
}

test "any step is restored as far as the fewest moves allow" (first: [Version; 7], edits: Rollout) {
  past = [names_of(first)] + edits.map(owners => names_of(owners))
  previous = past[past.size - 1]
  for target in past {
    owners = restore(previous, target, steps.past_stays(record_steps(past)))
    fewest = Version.all.sum(version => max(model_surplus(version.name, previous, target), 0))
    expect owners.sorted() == target.sorted() and differences(previous, owners) == fewest
    expect (owners == target) == (differences(previous, target) == fewest)

    // With the other returns undone, none of the buckets that are still astray could go back.
    returned =
      List.filled_by(7, at => if owners[at] == target[at] { owners[at] } else { previous[at] })
    for bucket, owner in owners {
      if owner == target[bucket] { continue }
      expect previous[bucket] != target[bucket]
      expect model_surplus(previous[bucket], returned, target) <= 0
        or model_surplus(target[bucket], returned, target) >= 0
    }
  }
}

// Every order of the names, once each.
fn arrangements(names: [Text]) -> List<List<Text>> {
  if names.is_empty() { return [[]] }
  var all = List<List<Text>>()
  for at, name in names {
    if names[..at].has(name) { continue }
    for rest in arrangements(names[..at] + names[at + 1..]) { all.push([name] + rest) }
  }

  all
}

// A choice between returns takes several versions that shrink and several that grow. So the first
// step has mostly a and b, and the last mostly c and d.
test "no assignment with the step's counts moves fewer, or as few and restores more" (seed: u64) {
  var rng = random.new(seed)
  for _ in 0..5 {
    past = ["aaabbbcd", "abcde", "abcccddde"].map(pool => {
      names = owners_of(pool)
      List.filled_by(6, _ => names[rng.below(names.size)])
    })

    (target, previous) = (past[0], past[2])
    owners = restore(previous, target, steps.past_stays(record_steps(past)))
    costs =
      arrangements(target).map(other => (differences(previous, other), differences(target, other)))
    expect owners.sorted() == target.sorted()
    expect costs.min() == (differences(previous, owners), differences(target, owners))

    // The usual order of returns is only left for a better answer.
    usual =
      restore_in_order(previous, target, counts_in(target), steps.past_stays(record_steps(past)))
    expect owners == usual or differences(target, owners) < differences(target, usual)
  }
}

test "a return gives way if that lets another bucket be restored too" {
  expect restored(["aabcc", "ccdcc", "cbdbe"]) == "caabc"
}
