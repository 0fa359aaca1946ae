import random

fn weights_of(pairs: [(Str, Int)]) -> List<Weight> {
  pairs.map(((version, amount)) => Weight { version, amount: Integer.from_int(amount) })
}

fn equal_weights(versions: Size) -> List<Weight> {
  List.filled_by(versions, n => Weight { version: "v{n}", amount: Integer.from_int(1) })
}

// The owner and length of each run of buckets.
fn runs(owners: Assignment) -> Text {
  owners.chunks_by(owner => owner[..]).map(run => "{run[0]}:{run.size}").join(" ")
}

test "a first assignment is in order of name, and so are ties" {
  expect runs(allocate(weights_of([("c", 1), ("a", 1), ("b", 1)]), none)) == "a:3334 b:3333 c:3333"
}

test "a tiny weight gets a bucket, and a zero weight gets none" {
  weights = weights_of([("main", 1_000_000_000), ("off", 0), ("tiny", 1)])
  expect runs(allocate(weights, none)) == "main:9999 tiny:1"
}

test "a canary grows without losing a bucket, and can be rolled back" {
  first = allocate(weights_of([("stable", 95), ("canary", 5)]), none)
  second = allocate(weights_of([("stable", 75), ("canary", 25)]), first)
  expect runs(second) == "canary:500 stable:7500 canary:2000"
  expect allocate(weights_of([("stable", 95), ("canary", 5)]), second) == first
  expect runs(allocate(weights_of([("stable", 1), ("canary", 0)]), second)) == "stable:10000"
}

test "impossible requests are refused" {
  expect allocate([], none) fails :no_positive_weight
  expect allocate(weights_of([("a", 0), ("b", 0)]), none) fails :no_positive_weight
  expect allocate(weights_of([("a", 1), ("b", 1), ("a", 0)]), none) fails :listed_twice("a")
  expect allocate(equal_weights(10_001), none) fails :too_many_versions(10_001)
}

test "there is room for 10,000 versions, not counting those at zero" {
  owners = allocate(equal_weights(10_000) + weights_of([("off", 0)]), none)
  expect Set.of(owners).size == 10_000 and not owners.has("off")
}

test "the order of the weights makes no difference" (before: [u8; 4], after: [u8; 4], seed: u64) {
  var rng = random.new(seed), previous: Assignment? = none
  for amounts in [before, after] {
    weights = weights_of([
      ("a", amounts[0] + Int(1)),
      ("b", amounts[1]),
      ("c", amounts[2]),
      ("d", amounts[3]),
    ])
    var shuffled = copy weights
    rng.shuffle(edit shuffled)
    owners = allocate(weights, previous)
    expect allocate(shuffled, previous) == owners
    previous = owners
  }
}
