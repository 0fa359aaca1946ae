import random

fn alternating(even: Str, odd: Str) -> Assignment {
  List.filled_by(bucket_count, bucket => if bucket % 2 == 0 { "{even}" } else { "{odd}" })
}

fn sample() -> Text { encode(alternating("a", "b")) }

test "a file has a header and a row for each bucket" {
  expect sample().starts_with("bucket,version\n0,a\n1,b\n2,a\n")
  expect sample().ends_with("\n9998,a\n9999,b\n")
  expect sample().lines().size == 10_001
}

test "names that CSV has to quote read back the same" {
  owners = alternating(each("a,b", "\"", "#1", "'x", "+1", "007", "café"), "plain")
  expect decode(encode(owners)) == owners
}

test "any name reads back the same" (name: Text) {
  if not weights.is_version_name(name) { return }
  owners = alternating("plain", name)
  expect decode(encode(owners)) == owners
}

test "a file that a spreadsheet sorted and saved is still read" {
  rows = sample().lines()[1..].reversed().join("\r\n")
  expect decode("\u{feff}bucket,version\r\n{rows}") == alternating("a", "b")
}

test "a bucket with no owner or two is refused" {
  expect decode(sample().replace("\n7,b\n", "\n")) fails :no_owner(7)
  expect decode(sample().replace("9999,b\n", "")) fails :no_owner(9999)
  expect decode(sample() + "7,b\n") fails :second_owner(10_002, 7)
}

test "a damaged row is refused with its line" {
  with_row_7 = each("10000,b", "-1,b", "x,b", ",b", "99999999999999999999,b")
  expect decode(sample().replace("\n7,b\n", "\n{with_row_7}\n")) fails :bad_bucket(9)
  expect decode(sample().replace("\n7,b\n", "\n7,\n")) fails :bad_version(9)
  expect decode(sample().replace("\n7,b\n", "\n7, b\n")) fails :bad_version(9)
}

test "a name that no command line could give is refused" {
  expect decode(sample().replace("\n7,b\n", "\n7,b=5\n")) fails :bad_version(9)
}

test "a file of another kind is refused" {
  expect decode(each("", "0,a\n", "version,bucket\n")) fails :bad_header
  expect decode("bucket,version\n{each("0", "0,a,b", "0,\"a")}\n") fails :not_csv(_)
}

// What names are made from, so that most of them are awkward for CSV.
table Piece | text: Str {
  letter    | "a"
  digit     | "7"
  comma     | ","
  quote     | "\""
  mark      | "\u{feff}"
  wide      | "版"
  heading   | "version"
}

// Owners in no pattern, with one name or many.
fn scattered(spellings: [(Piece, List<Piece>)], edit rng: random.Rng) -> Assignment {
  names = spellings.map(((first, rest)) => first.text + rest.map(piece => piece.text).join(""))
  List.filled_by(bucket_count, _ => rng.choice(names) else "only")
}

fn quoted_rows(owners: Assignment) -> List<Text> {
  List.filled_by(bucket_count, bucket => "{bucket},\"{owners[bucket].replace("\"", "\"\"")}\"\n")
}

test "any owners read back the same, from rows in any order" (
  names: List<(Piece, List<Piece>)>,
  seed: u64,
) {
  var rng = random.new(seed)
  owners = scattered(names, edit rng)
  expect decode(encode(owners)) == owners

  var rows = quoted_rows(owners)
  rng.shuffle(edit rows)
  expect decode("bucket,version\n" + rows.join("")) == owners
}

test "any row that is lost or repeated is noticed" (names: List<(Piece, List<Piece>)>, seed: u64) {
  var rng = random.new(seed)
  var rows = quoted_rows(scattered(names, edit rng))
  lost = rng.below(bucket_count)
  rows.remove(lost)
  expect decode("bucket,version\n" + rows.join("")) fails :no_owner(bucket) and bucket == lost

  // With another row twice, the number of rows is right again.
  rows.insert(rng.below(bucket_count), rows[rng.below(rows.size)])
  expect decode("bucket,version\n" + rows.join("")) fails :second_owner(_, _)
}
