// Each letter is the owner of one bucket.
fn owners_of(letters: Str) -> List<Text> { letters.char_list().map(letter => "{letter}") }

fn counts_of(owners: [Text]) -> Counts {
  var counts = Counts()
  for owner in owners { counts.get_or_insert(owner, 0) += 1 }
  counts
}

fn rearranged(previous: Str, wanted: Str) -> Text {
  rearrange(owners_of(previous), counts_of(owners_of(wanted))).join("")
}

test "a first layout gives each version one run" {
  expect lay_out(counts_of(owners_of("abacab"))).join("") == "aaabbc"
}

test "a version that shrinks gives up its highest buckets" {
  expect rearranged("aabbbb", "aaaabb") == "aabbaa"
  expect rearranged("aaaaaa", "aaabcc") == "aaabcc"
}

test "a version that is dropped gives up everything, and nothing else moves" {
  expect rearranged("xbxaxb", "aaabbb") == "abaabb"
}

test "the same counts move nothing" { expect rearranged("cabcab", "aabbcc") == "cabcab" }

type Version = a | b | c | d

test "only the buckets that a version has too many of move" (buckets: List<(Version, Version)>) {
  previous = buckets.map(bucket => "{bucket.0.name}")
  wanted = buckets.map(bucket => "{bucket.1.name}")
  owners = rearrange(previous, counts_of(wanted))
  expect owners.sorted() == wanted.sorted()

  var moved = 0
  for bucket, owner in owners {
    if owner != previous[bucket] { moved += 1 }
  }

  expect moved == Version.all.sum(version => {
    max(
      buckets.count(bucket => bucket.0 == version) - buckets.count(bucket => bucket.1 == version),
      0,
    )
  })
}

// README.md's words, a bucket at a time. Unlike the code, it starts from the highest bucket.
fn model_owners(previous: [Text], wanted: [Text]) -> List<Text?> {
  var owners: List<Text?> = previous.map(owner => some(owner))
  for bucket, owner in reverse previous {
    if owners.count(held => held == owner) > wanted.count(name => name == owner) {
      owners[bucket] = none
    }
  }

  for version in wanted.sorted() {
    if owners.count(held => held == version) < wanted.count(name => name == version) {
      free = owners.find_where(held => held is none) else panic("a bucket was given up")
      owners[free] = version
    }
  }

  owners
}

test "every bucket goes where the model puts it" (buckets: List<(Version, Version)>) {
  previous = buckets.map(bucket => "{bucket.0.name}")
  wanted = buckets.map(bucket => "{bucket.1.name}").sorted()
  expect rearrange(previous, counts_of(wanted)).map(owner => some(owner))
    == model_owners(previous, wanted)
}
