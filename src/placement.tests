import ./samples { Rollout, Version, names_of, owners_of, record_steps }
import ./steps

fn rearranged(previous: Str, wanted: Str) -> Text {
  rearrange(owners_of(previous), counts_in(owners_of(wanted))).join("")
}

test "a first layout gives each version one run" {
  expect lay_out(counts_in(owners_of("abacab"))).join("") == "aaabbc"
}

test "a version that shrinks gives up its highest buckets" {
  expect rearranged("aabbbb", "aaaabb") == "aabbaa"
  expect rearranged("aaaaaa", "aaabcc") == "aaabcc"
}

test "a version that is dropped gives up everything, and nothing else moves" {
  expect rearranged("xbxaxb", "aaabbb") == "abaabb"
}

test "the same counts move nothing" { expect rearranged("cabcab", "aabbcc") == "cabcab" }

test "only the buckets that a version has too many of move" (buckets: List<(Version, Version)>) {
  previous = buckets.map(bucket => "{bucket.0.name}")
  wanted = buckets.map(bucket => "{bucket.1.name}")
  owners = rearrange(previous, counts_in(wanted))
  expect owners.sorted() == wanted.sorted()

  var moved = 0
  for bucket, owner in owners {
    if owner != previous[bucket] { moved += 1 }
  }

  expect moved == Version.all.sum(version => {
    max(
      buckets.count(bucket => bucket.0 == version) - buckets.count(bucket => bucket.1 == version),
      0,
    )
  })
}

// README.md's words, a bucket at a time. Unlike the code, it starts from the highest bucket.
fn model_owners(previous: [Text], wanted: [Text]) -> List<Text?> {
  var owners: List<Text?> = previous.map(owner => some(owner))
  for bucket, owner in reverse previous {
    if owners.count(held => held == owner) > wanted.count(name => name == owner) {
      owners[bucket] = none
    }
  }

  for version in wanted.sorted() {
    if owners.count(held => held == version) < wanted.count(name => name == version) {
      free = owners.find_where(held => held is none) else panic("a bucket was given up")
      owners[free] = version
    }
  }

  owners
}

test "every bucket goes where the model puts it" (buckets: List<(Version, Version)>) {
  previous = buckets.map(bucket => "{bucket.0.name}")
  wanted = buckets.map(bucket => "{bucket.1.name}").sorted()
  expect rearrange(previous, counts_in(wanted)).map(owner => some(owner))
    == model_owners(previous, wanted)
}

// A rollout that is tracked from `first`, and then given the counts in each of `changes`.
fn tracked(first: Str, changes: [Str]) -> Text {
  var owners = owners_of(first), histories = steps.start(owners)
  for wanted in changes {
    after = reassign(owners, counts_in(owners_of(wanted)), steps.past_stays(histories))
    histories = steps.add_step(histories, owners, after)
    owners = after
  }

  owners.join("")
}

test "stepping back returns the buckets that moved last" {
  expect tracked("aaaab", ["aabbb", "aaaab"]) == "aaaab"
  expect tracked("aaaab", ["aaabb", "abbbb", "aaabb"]) == "aaabb"
}

test "a relaunched version gets its old buckets, where their owners are shrinking" {
  expect tracked("bbaacc", ["aaaccc", "aabbcc"]) == "bbaacc"
  expect tracked("bbaacc", ["aaaccc", "abbccc"]) == "bcabcc"
}

test "going back two steps at once needn't restore every bucket" {
  expect tracked("aab", ["aac", "abc", "aab"]) == "aba"
  expect tracked("aab", ["aac", "abc", "aac", "aab"]) == "aab"
}

// README.md's "Returns come first", with no sort and no running counts. `past` has the owners after
// each step.
fn model_reassign(past: [List<Text>], wanted: [Text]) -> List<Text?> {
  previous = past[past.size - 1]
  var owners = copy previous
  for ended in reverse 1..past.size {
    for began in 0..ended {
      for bucket, version in past[began] {
        is_stay = (began == 0 or past[began - 1][bucket] != version)
          and past[began..ended].all(step => step[bucket] == version)
          and past[ended][bucket] != version
        owner = owners[bucket]
        if is_stay
            and owner == previous[bucket]
            and owners.count(name => name == owner) > wanted.count(name => name == owner)
            and owners.count(name => name == version) < wanted.count(name => name == version) {
          owners[bucket] = version
        }
      }
    }
  }

  model_owners(owners, wanted)
}

// A step of `edits` is any change at all, as in a file that was written by hand.
test "after any steps, every bucket goes where the model puts it, and can go straight back" (
  first: [Version; 7],
  edits: Rollout,
  changes: Rollout,
) {
  var past = [names_of(first)] + edits.map(owners => names_of(owners))
  var histories = record_steps(past)
  for change in changes {
    (before, wanted) = (past[past.size - 1], names_of(change).sorted())
    after = reassign(before, counts_in(wanted), steps.past_stays(histories))
    expect after.map(owner => some(owner)) == model_reassign(past, wanted)

    histories = steps.add_step(histories, before, after)
    expect reassign(after, counts_in(before.sorted()), steps.past_stays(histories)) == before
    past.push(after)
  }
}
