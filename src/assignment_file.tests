import random

fn alternating(even: Str, odd: Str) -> Assignment {
  List.filled_by(bucket_count, bucket => if bucket % 2 == 0 { "{even}" } else { "{odd}" })
}

fn plain_file(owners: Assignment) -> Text { encode(State.plain(owners)) }

fn sample() -> Text { plain_file(alternating("a", "b")) }

test "a file has a header and a row for each bucket" {
  expect sample().starts_with("bucket,version\n0,a\n1,b\n2,a\n")
  expect sample().ends_with("\n9998,a\n9999,b\n")
  expect sample().lines().size == 10_001
}

test "names that CSV has to quote read back the same" {
  owners = alternating(each("a,b", "\"", "#1", "'x", "+1", "007", "café"), "plain")
  expect decode(plain_file(owners)) == State.plain(owners)
}

test "any name reads back the same" (name: Text) {
  if not weights.is_version_name(name) { return }
  owners = alternating("plain", name)
  expect decode(plain_file(owners)) == State.plain(owners)
}

test "a file that a spreadsheet sorted and saved is still read" {
  rows = sample().lines()[1..].reversed().join("\r\n")
  expect decode("\u{feff}bucket,version\r\n{rows}") == State.plain(alternating("a", "b"))
}

test "a bucket with no owner or two is refused" {
  expect decode(sample().replace("\n7,b\n", "\n")) fails :no_owner(7)
  expect decode(sample().replace("9999,b\n", "")) fails :no_owner(9999)
  expect decode(sample() + "7,b\n") fails :second_owner(10_002, 7)
}

test "a damaged row is refused with its line" {
  with_row_7 = each("10000,b", "-1,b", "x,b", ",b", "99999999999999999999,b")
  expect decode(sample().replace("\n7,b\n", "\n{with_row_7}\n")) fails :bad_bucket(9)
  expect decode(sample().replace("\n7,b\n", "\n7,\n")) fails :bad_version(9)
  expect decode(sample().replace("\n7,b\n", "\n7, b\n")) fails :bad_version(9)
}

test "a name that no command line could give is refused" {
  expect decode(sample().replace("\n7,b\n", "\n7,b=5\n")) fails :bad_version(9)
}

test "a file of another kind is refused" {
  expect decode(each("", "0,a\n", "version,bucket\n")) fails :bad_header
  expect decode("bucket,version\n{each("0", "0,a,b", "0,\"a")}\n") fails :not_csv(_)
}

// What names are made from, so that most of them are awkward for CSV.
table Piece | text: Str {
  letter    | "a"
  digit     | "7"
  comma     | ","
  quote     | "\""
  mark      | "\u{feff}"
  wide      | "版"
  heading   | "version"
}

// Owners in no pattern, with one name or many.
fn scattered(spellings: [(Piece, List<Piece>)], edit rng: random.Rng) -> Assignment {
  names = spellings.map(((first, rest)) => first.text + rest.map(piece => piece.text).join(""))
  List.filled_by(bucket_count, _ => rng.choice(names) else "only")
}

fn quoted_rows(owners: Assignment) -> List<Text> {
  List.filled_by(bucket_count, bucket => "{bucket},\"{owners[bucket].replace("\"", "\"\"")}\"\n")
}

test "any owners read back the same, from rows in any order" (
  names: List<(Piece, List<Piece>)>,
  seed: u64,
) {
  var rng = random.new(seed)
  owners = scattered(names, edit rng)
  expect decode(plain_file(owners)) == State.plain(owners)

  var rows = quoted_rows(owners)
  rng.shuffle(edit rows)
  expect decode("bucket,version\n" + rows.join("")) == State.plain(owners)
}

test "any row that is lost or repeated is noticed" (names: List<(Piece, List<Piece>)>, seed: u64) {
  var rng = random.new(seed)
  var rows = quoted_rows(scattered(names, edit rng))
  lost = rng.below(bucket_count)
  rows.remove(lost)
  expect decode("bucket,version\n" + rows.join("")) fails :no_owner(bucket) and bucket == lost

  // With another row twice, the number of rows is right again.
  rows.insert(rng.below(bucket_count), rows[rng.below(rows.size)])
  expect decode("bucket,version\n" + rows.join("")) fails :second_owner(_, _)
}

// The odd buckets went from `first` to `second`, and back.
fn there_and_back(first: Str, second: Str) -> State {
  (same, mixed) = (alternating(first, first), alternating(first, second))
  State.tracked(same, steps.add_step(steps.add_step(steps.start(same), same, mixed), mixed, same))
}

fn tracked_sample() -> Text { encode(there_and_back("a", "b")) }

test "a tracked file has each bucket's history" {
  expect tracked_sample().starts_with("bucket,version,history\n0,a,1=a\n1,a,1=a 2=b 3=a\n")
  expect tracked_sample().ends_with("\n9998,a,1=a\n9999,a,1=a 2=b 3=a\n")
}

test "histories read back the same, even with names that CSV has to quote" {
  saved = there_and_back("plain", each("b", "a,b", "\"", "#1", "+1", "007", "café"))
  expect decode(encode(saved)) == saved
}

test "a tracked file that a spreadsheet sorted and saved is still read" {
  rows = tracked_sample().lines()[1..].reversed().map(row => "\"{row.replace(",", "\",\"")}\"")
  expect decode("\u{feff}bucket,version,history\r\n{rows.join("\r\n\r\n")}")
    == there_and_back("a", "b")
}

fn with_row_6(row: Str) -> Text { tracked_sample().replace("\n6,a,1=a\n", "\n{row}\n") }

test "a damaged tracked file is refused" {
  expect decode(with_row_6("6,a,")) fails :bad_history(6, :malformed)
  expect decode(with_row_6("6,b,1=a")) fails :bad_history(6, :wrong_owner)
  expect decode(with_row_6("6,b,1=a 5=b")) fails :missing_step(4)
  expect decode(with_row_6("")) fails :no_owner(6)
  expect decode(with_row_6("5,a,1=a")) fails :second_owner(8, 5)
  expect decode(with_row_6(each("6,a", "6,a,1=a,"))) fails :not_csv(_)
  expect decode(tracked_sample().replace("history", "past")) fails :bad_tracked_header
}
