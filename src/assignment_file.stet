// An assignment as a CSV file: the header `bucket,version`, and then a row for each bucket.

import csv
import ./allocation { Assignment, bucket_count }
import ./weights

pub type Damage =
  | not_csv(csv.ParseError)
  | bad_header
  | bad_bucket(line: Int)
  | bad_version(line: Int)
  | second_owner(line: Int, bucket: Int)
  | no_owner(bucket: Int)

pub Damage is Shown {
  fn text(self) -> LogLine {
    match self {
      :not_csv(cause) => "{cause}"
      :bad_header => "the first line has to be bucket,version"
      :bad_bucket(line) => "line {line}: a bucket is a number from 0 to {bucket_count - 1}"
      :bad_version(line) =>
        "line {line}: a version needs a name, with no spaces, control characters or ="
      :second_owner(line, bucket) => "line {line}: bucket {bucket} already has an owner"
      :no_owner(bucket) => "bucket {bucket} has no owner"
    }
  }
}

pub fn encode(owners: Assignment) -> Text {
  var writer = csv.Writer.for_programs(',', line_ending: :lf)
  writer.write_row(["bucket", "version"])
  for bucket, owner in owners { writer.write_row(["{bucket}", owner]) }
  writer.take_text()
}

// The rows may be in any order, but every bucket has to have exactly one.
pub fn decode(text: Str) -> Assignment {
  found = read_rows(text) catch csv.ParseError(cause) { fail Damage.not_csv(cause) }
  List.filled_by(bucket_count, bucket => found[bucket] else fail Damage.no_owner(bucket))
}

fn read_rows(text: Str) -> List<Text?> {
  var reader = csv.named_reader(text, ',')
  if reader.names != ["bucket", "version"] { fail Damage.bad_header }

  var found = List<Text?>()
  found.grow_to(bucket_count, none)
  while reader.next() {
    [number, version] = reader.row else panic("the reader checks the number of cells")
    bucket = number.parse_digits(10) else fail Damage.bad_bucket(reader.line)
    if bucket >= bucket_count { fail Damage.bad_bucket(reader.line) }
    if not weights.is_version_name(version) { fail Damage.bad_version(reader.line) }
    if found[bucket] is not none { fail Damage.second_owner(reader.line, bucket) }
    found[bucket] = version
  }

  found
}
