// An assignment as a CSV file: the header `bucket,version`, and then a row for each bucket.

import csv
import system
import ./allocation { Assignment, bucket_count }
import ./weights

part proofs/assignment_file

pub type Damage =
  | not_csv(csv.ParseError)
  | bad_header
  | bad_bucket(line: Int)
  | bad_version(line: Int)
  | second_owner(line: Int, bucket: Int)
  | no_owner(bucket: Int)

pub Damage is Shown {
  fn text(self) -> LogLine {
    match self {
      :not_csv(cause) => "{cause}"
      :bad_header => "the first line has to be bucket,version"
      :bad_bucket(line) => "line {line}: a bucket is a number from 0 to {bucket_count - 1}"
      :bad_version(line) =>
        "line {line}: a version needs a name, with no spaces, control characters or ="
      :second_owner(line, bucket) => "line {line}: bucket {bucket} already has an owner"
      :no_owner(bucket) => "bucket {bucket} has no owner"
    }
  }
}

// The cells of each row, as the CSV library's own specification reads them.
spec fn table_in(text: [u8]) -> List<List<List<u8>>> {
  csv.table_of(csv.without_bom(text, true), ',')
}

spec fn is_csv(text: [u8]) -> Bool {
  csv.is_table(csv.without_bom(text, true), ',', system.no_limit)
}

spec fn bucket_in(row: [List<u8>]) -> Int? {
  if row.size == 2 { row[0].parse_digits(10) } else { none }
}

// True if the file has the header, exactly one row for each bucket with its owner, and no other
// row.
pub spec fn spells(text: [u8], owners: [Text]) -> Bool {
  table = table_in(text)
  table.size > 0
    and table[0] == ["bucket".bytes, "version".bytes]
    and are_rows_of(table[1..], owners)
}

spec fn are_rows_of(rows: [List<List<u8>>], owners: [Text]) -> Bool {
  (every row in rows { is_row_of(row, owners) })
    and every bucket in 0..owners.size { rows_for(bucket, rows) == 1 }
}

spec fn is_row_of(row: [List<u8>], owners: [Text]) -> Bool {
  bucket_in(row) is some(bucket) and 0 <= bucket < owners.size and row[1] == owners[bucket]
}

spec fn rows_for(bucket: Int, rows: [List<List<u8>>]) -> Int {
  rows.count(row => bucket_in(row) == bucket)
}

pub spec fn has_valid_names(owners: [Text]) -> Bool {
  every owner in owners { weights.is_version_name(owner) }
}

// True if `text` is a sound file of these owners, however it's laid out.
pub spec fn holds(text: [u8], owners: [Text]) -> Bool {
  is_csv(text) and spells(text, owners) and has_valid_names(owners)
}

pub fn encode(owners: Assignment) -> Text {
  claim is_csv(result) and spells(result, owners)

  var writer = csv.Writer.for_programs(',', line_ending: :lf)
  writer.write_row(["bucket", "version"])
  spec table = table_for(owners)
  proof csv.written_table_grows(writer.pending_text(), [], table, 0, writer)
  for bucket, owner in owners {
    invariant csv.is_written_table(writer.pending_text(), table[..bucket + 1], ',', false)
    invariant writer.separator_byte() == ',' and not writer.escapes_formulas()

    spec before = writer.pending_text()
    writer.write_row(["{bucket}", owner])
    proof csv.written_table_grows(writer.pending_text(), before, table, bucket + 1, writer)
  }

  proof written_table_spells(writer.pending_text(), owners)
  writer.take_text()
}

// The rows may be in any order, but every bucket has to have exactly one.
pub fn decode(text: Str) -> Assignment {
  claim terminates
  claim if succeeds {
    result.size == 10_000 and is_csv(text) and spells(text, result) and has_valid_names(result)
  }

  // No sound file is refused.
  claim every owners: Assignment {
    if is_csv(text) and spells(text, owners) and has_valid_names(owners) {
      succeeds and result == owners
    }
  }

  found = read_rows(text) catch csv.ParseError(cause) { fail Damage.not_csv(cause) }
  List.filled_by(bucket_count, bucket => found[bucket] else fail Damage.no_owner(bucket))
}

// Returns none for a damaged assignment, or any other kind of file.
pub fn try_decode(bytes: [u8]) -> Assignment? {
  claim terminates
  claim if result is some(owners) { holds(bytes, owners) }
  claim every owners: Assignment {
    if bytes.utf8() is not none and holds(bytes, owners) { result == owners }
  }

  decode(try bytes.utf8()) catch _ { return none }
}

pub proof fn a_saved_file_reads_back(owners: Assignment) {
  require has_valid_names(owners)
  claim decode(encode(owners)) == owners
}

pub proof fn holds_one_assignment(text: [u8], a: Assignment, b: Assignment) {
  claim if holds(text, a) and holds(text, b) { a == b }
}

fn read_rows(text: Str) -> List<Text?> {
  spec table = table_in(text)
  claim if succeeds { is_csv(text) }
  claim every owners: Assignment {
    if is_csv(text) and spells(text, owners) and has_valid_names(owners) { succeeds }
  }

  claim if succeeds {
    table.size > 0
      and table[0] == ["bucket".bytes, "version".bytes]
      and is_read_from(result, table[1..])
  }

  var reader = csv.named_reader(text, ',')
  if reader.names != ["bucket", "version"] { fail Damage.bad_header }

  proof csv.table_splits_at_first_record(reader.names, csv.without_bom(text, true), ',')
  spec var done: List<List<List<u8>>> = []
  var found = List<Text?>()
  found.grow_to(bucket_count, none)
  while reader.next() {
    invariant reader.separator_byte() == ','
      and reader.has_usable_header()
      and reader.names.size == 2
    invariant table[1..] == done + csv.table_of(reader.remaining(), ',')
    invariant is_csv(text) == csv.is_table(reader.remaining(), ',', system.no_limit)
    invariant is_read_from(found, done)

    [number, version] = reader.row else panic("the reader checks the number of cells")
    bucket = number.parse_digits(10) else fail Damage.bad_bucket(reader.line)
    if bucket >= bucket_count { fail Damage.bad_bucket(reader.line) }
    if not weights.is_version_name(version) { fail Damage.bad_version(reader.line) }
    spec done += [[number.bytes, version.bytes]]
    prove rows_for(bucket, table[1..]) >= rows_for(bucket, done)
    if found[bucket] is not none { fail Damage.second_owner(reader.line, bucket) }
    found[bucket] = version
  }

  found
}
