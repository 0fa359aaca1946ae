import ./samples { histories_of, owners_of }

fn cells_of(rollout: [Str]) -> Text {
  histories_of(rollout).map(entries => history.encode(entries)).join(",")
}

test "a step is added only to the buckets that it moves" {
  expect cells_of(["aab"]) == "1=a,1=a,1=b"
  expect cells_of(["aab", "abb", "abc", "aac"]) == "1=a,1=a 2=b 4=a,1=b 3=c"
}

test "a change that moves nothing takes no step" {
  expect cells_of(["ab", "ab", "bb", "bb", "ba"]) == "1=a 2=b,1=b 3=a"
}

test "a step that is in no history is found, however high the last one is" {
  histories = histories_of(["aaa", "baa", "bba", "bbb"])
  expect missing_step(histories) is none and missing_step(histories[..2]) is none
  expect missing_step(histories[1..]) == 2
  expect missing_step([histories[0], histories[2]]) == 3
  expect missing_step(histories + [history.decode("1=a {Int.max_value()}=b", "b")]) == 5
}

test "steps are kept only if none is dropped, changed or given another move" {
  earlier = histories_of(["aaa", "aab"])
  expect keeps_steps(earlier, earlier)
  expect keeps_steps(histories_of(["aaa", "aab", "bba"]), earlier)
  expect not keeps_steps(histories_of([each("aaa", "aab")]), earlier)
  expect not keeps_steps(histories_of(["aaa", each("aac", "aba", "abb"), "aab"]), earlier)
  expect not keeps_steps(histories_of(["aac", "aab"]), earlier)
}

test "past stays go by latest end, then earliest beginning, then lowest bucket" {
  stays = past_stays(histories_of(["aaaa", "baaa", "cacc", "cdcc"]))
  expect stays.map(stay => "{stay.bucket}{stay.version} {stay.began}-{stay.ended}").join(", ")
    == "1a 1-4, 2a 1-3, 3a 1-3, 0b 2-3, 0a 1-2"
}

type Version = a | b | c

test "every step can be looked up afterward" (first: [Version; 3], later: List<[Version; 3]>) {
  rollout = ([first] + later).map(owners => owners.map(version => version.name).join(""))
  histories = histories_of(rollout.map(letters => letters[..]))
  var changes = copy rollout
  changes.dedup()
  expect last_step(histories) == changes.size and missing_step(histories) is none
  for at, letters in changes { expect owners_at(histories, at + 1) == owners_of(letters) }
}
