test "a history is its entries, oldest first and one space apart" {
  history: History = [
    Entry { step: 1, version: "v1" },
    Entry { step: 3, version: "v2" },
    Entry { step: 4, version: "v1" },
  ]

  expect encode(history) == "1=v1 3=v2 4=v1"
  expect decode(each("1=v1 3=v2 4=v1", "01=v1 003=v2 4=v1"), "v1") == history
}

test "any name reads back the same from a history" (name: Text, gap: u32) {
  if not weights.is_version_name(name) or name == "first" { return }
  history: History = [
    Entry { step: 1, version: "first" },
    Entry { step: Int(gap) + 2, version: name },
  ]
  expect decode(encode(history), name) == history
}

test "a malformed history is refused" {
  cell = each("", " ", "a", "1", "1=", "=a", "1=a=a", "+1=a", "-1=a", "1.0=a", " 1=a", "1=a ")
  expect decode(cell, "a") fails :malformed
}

test "a malformed entry is refused after a sound one too" {
  rest = each("  2=a", "\t2=a", "\n2=a", ";2=a", " 2=\u{7} 3=a", " 99999999999999999999=a")
  expect decode("1=b{rest}", "a") fails :malformed
}

test "a history that no bucket could have is refused" {
  expect decode(each("0=a", "2=a", "0=b 1=a"), "a") fails :late_start
  expect decode(each("1=b 1=a", "1=b 3=c 2=a", "1=b 2=c 2=a"), "a") fails :out_of_order
  expect decode(each("1=a 2=a", "1=b 2=b 3=a"), "a") fails :same_twice
  expect decode(each("1=b", "1=a 2=b", "1=aa"), "a") fails :wrong_owner
}
