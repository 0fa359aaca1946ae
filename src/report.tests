import ./weights

// Each letter is the owner of one bucket, and z owns the rest.
fn starting_with(letters: Str) -> Assignment {
  letters.pad_end(bucket_count, 'z').char_list().map(letter => "{letter}")
}

test "a first assignment has only counts" {
  expect describe(none, starting_with("bba")) == """
    version  buckets
    a              1
    b              2
    z           9997

    This is a first assignment, so nothing moved.

    """
}

test "neighbors share a line only if they made the same move" {
  expect describe(starting_with("aaaaabbx"), starting_with("ccacdddz")) == """
    version  before  after
    a             5      1
    b             2      0
    c             0      3
    d             0      3
    x             1      0
    z          9992   9993

    7 of 10000 buckets moved.
    0-1 a -> c
    3 a -> c
    4 a -> d
    5-6 b -> d
    7 x -> z

    """
}

test "no moves, and all of them" {
  all_z = starting_with("")
  expect describe(all_z, all_z).ends_with("\n0 of 10000 buckets moved.\n")
  expect describe(all_z, starting_with("a".repeat(bucket_count)))
    .ends_with("\n10000 of 10000 buckets moved.\n0-9999 z -> a\n")
}

// Some of these look like other parts of the report, or aren't one column to a character.
table Version | text: Str {
  short       | "a"
  long        | "api:v2.1.0-rc+7"
  range       | "1-2"
  arrow       | "->"
  heading     | "version"
  wide        | "版e\u{301}"
}

type Run { from: Version, to: Version, length: u8 }

// Repeats the runs until every bucket has an owner before and after.
fn assignments_of(first: Run, others: [Run]) -> (Assignment, Assignment) {
  pattern = ([first] + others).flat_map(run => List.filled(Int(run.length) + 1, run))
  before = List.filled_by(bucket_count, at => "{pattern[at % pattern.size].from.text}")
  (before, List.filled_by(bucket_count, at => "{pattern[at % pattern.size].to.text}"))
}

test "the printed table and total are the real counts" (first: Run, others: List<Run>) {
  (before, after) = assignments_of(first, others)
  var expected: List<Text> = ["version before after"]
  for name in Version.all.map(version => version.text).sorted() {
    (had, has) = (before.count(owner => owner == name), after.count(owner => owner == name))
    if had + has > 0 { expected.push("{name} {had} {has}") }
  }

  moved = List.filled_by(bucket_count, at => Int(before[at] != after[at])).sum()
  expected += ["", "{moved} of 10000 buckets moved."]
  lines = describe(before, after).lines().map(line => line.words().list().join(" "))
  expect lines.first_items(expected.size) == expected
}

test "making the printed moves gives the new assignment" (first: Run, others: List<Run>) {
  (before, after) = assignments_of(first, others)
  text = describe(before, after)
  (_, some(ranges)) = text.cut_text(" buckets moved.\n") else panic("there is no total")
  var owners = copy before, next = 0
  for line in ranges.lines() {
    [range, from, "->", to] = line.split(' ').list() else panic("a line isn't a move")
    (start, end) = range.cut('-')
    low = start.to_int() else panic("a range has no start")
    high = (end else start).to_int() else panic("a range has no end")
    expect next <= low <= high and (end is none) == (low == high) and from != to

    // A range is as long as it can be.
    expect before.get(high + 1) != from or after.get(high + 1) != to
    for bucket in low..=high {
      expect owners[bucket] == from
      owners[bucket] = to
    }

    next = high + 1
  }

  expect owners == after
}

// The table's formatter drops or replaces some characters, which could make two names look alike.
test "the table shows every character that a name can have" {
  var name = ""
  for code in 0..=0x10_ffff {
    if Char.of(u32(code)) is some(c) and weights.is_version_name("{c}") { name.push_char(c) }
  }

  var owners = starting_with("")
  owners[0] = name
  expect describe(none, owners).contains("\n{name}  ")
}
