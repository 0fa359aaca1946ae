// An assignment as a CSV file: the header `bucket,version`, and then a row for each bucket. A
// tracked file has a third column, `history`.

import csv
import system
import ./allocation { Assignment, bucket_count }
import ./history
import ./state { State }
import ./steps
import ./weights

part proofs/assignment_file

pub type Damage =
  | not_csv(csv.ParseError)
  | bad_header
  | bad_tracked_header
  | bad_bucket(line: Int)
  | bad_version(line: Int)
  | second_owner(line: Int, bucket: Int)
  | no_owner(bucket: Int)
  | bad_history(bucket: Int, flaw: history.Flaw)
  | missing_step(step: Int)

pub Damage is Shown {
  fn text(self) -> LogLine {
    match self {
      :not_csv(cause) => "{cause}"
      :bad_header => "the first line has to be bucket,version"
      :bad_tracked_header => "the first line has to be bucket,version or bucket,version,history"
      :bad_bucket(line) => "line {line}: a bucket is a number from 0 to {bucket_count - 1}"
      :bad_version(line) =>
        "line {line}: a version needs a name, with no spaces, control characters or ="
      :second_owner(line, bucket) => "line {line}: bucket {bucket} already has an owner"
      :no_owner(bucket) => "bucket {bucket} has no owner"
      :bad_history(bucket, flaw) => "the history of bucket {bucket} {flaw.message}"
      :missing_step(step) => "step {step} is in no bucket's history"
    }
  }
}

// In a plain file, `history` is empty.
type Row { version: Text, history: Text }
type Rows { is_tracked: Bool, by_bucket: List<Row?> }

// The cells of each row, as the CSV library's own specification reads them.
spec fn table_in(text: [u8]) -> List<List<List<u8>>> {
  csv.table_of(csv.without_bom(text, true), ',')
}

spec fn is_csv(text: [u8]) -> Bool {
  csv.is_table(csv.without_bom(text, true), ',', system.no_limit)
}

spec fn bucket_in(row: [List<u8>]) -> Int? {
  if row.size >= 2 { row[0].parse_digits(10) } else { none }
}

spec fn is_header(row: [List<u8>], is_tracked: Bool) -> Bool {
  if is_tracked {
    row == ["bucket".bytes, "version".bytes, "history".bytes]
  } else {
    row == ["bucket".bytes, "version".bytes]
  }
}

// True if `text` is a sound file of `held`, however it's laid out. It has the header, exactly one
// row for each bucket with its owner and any history, and no other row.
pub spec fn holds(text: [u8], held: State) -> Bool {
  table = table_in(text)
  is_csv(text)
    and table.size > 0
    and is_header(table[0], held.histories is not none)
    and are_rows_of(table[1..], held)
}

spec fn are_rows_of(rows: [List<List<u8>>], held: State) -> Bool {
  (every row in rows { is_row_of(row, held) })
    and every bucket in 0..bucket_count { rows_for(bucket, rows) == 1 }
}

spec fn is_row_of(row: [List<u8>], held: State) -> Bool {
  bucket_in(row) is some(bucket)
    and 0 <= bucket < bucket_count
    and row[1] == held.owners[bucket]
    and if held.histories is some(histories) {
      row.size == 3 and history.spells(row[2], histories[bucket])
    } else {
      row.size == 2
    }
}

spec fn rows_for(bucket: Int, rows: [List<List<u8>>]) -> Int {
  rows.count(row => bucket_in(row) == bucket)
}

fn header(is_tracked: Bool) -> List<Text> {
  if is_tracked { ["bucket", "version", "history"] } else { ["bucket", "version"] }
}

fn row_for(bucket: Int, saved: State) -> List<Text> {
  proved require 0 <= bucket < bucket_count
  claim is_row_for(result, bucket, saved)

  histories = saved.histories else return ["{bucket}", saved.owners[bucket]]
  ["{bucket}", saved.owners[bucket], history.encode(histories[bucket])]
}

pub fn encode(saved: State) -> Text {
  claim holds(result, saved)

  var writer = csv.Writer.for_programs(',', line_ending: :lf)
  writer.write_row(header(saved.is_tracked()))
  spec var table: List<List<Text>> = [header(saved.is_tracked())]
  proof csv.written_table_grows(writer.pending_text(), [], table, 0, writer)
  for bucket in 0..bucket_count {
    invariant table.size == bucket + 1 and is_table_for(table, saved)

    spec before = writer.pending_text()
    row = row_for(bucket, saved)
    writer.write_row(row)
    spec table += [row]
    proof csv.written_table_grows(writer.pending_text(), before, table, bucket + 1, writer)
  }

  proof written_table_holds(writer.pending_text(), table, saved)
  writer.take_text()
}

// The rows may be in any order, but every bucket has to have exactly one.
pub fn decode(text: Str) -> State {
  claim terminates
  claim if succeeds { result.owners.size == 10_000 and holds(text, result) }

  // No sound file is refused.
  claim every held: State {
    if holds(text, held) { succeeds and result == held }
  }

  found = read_rows(text) catch csv.ParseError(cause) { fail Damage.not_csv(cause) }

  found.state()
}

fn Rows.state(self) -> State {
  proved require @by_bucket.size == bucket_count and has_valid_versions(@by_bucket)
  claim if succeeds { @spell(result) }
  claim every held: State {
    if @spell(held) { succeeds and result == held }
  }

  owners = List.filled_by(bucket_count, bucket => @row(bucket).version)
  prove every held: State {
    if @spell(held) { held.owners == owners }
  }

  if not @is_tracked { return State.plain(owners) }

  histories = List.filled_by(bucket_count, bucket => @history(bucket))
  prove every held: State {
    if @spell(held) and held.histories is some(written) { written == histories }
  }

  if steps.missing_step(histories) is some(step) { fail Damage.missing_step(step) }
  State.tracked(owners, histories)
}

fn Rows.row(self, bucket: Int) -> read Row { @by_bucket[bucket] else fail Damage.no_owner(bucket) }

fn Rows.history(self, bucket: Int) -> history.History {
  proved require 0 <= bucket < @by_bucket.size
  claim if succeeds {
    @by_bucket[bucket] is some(row)
      and history.spells(row.history, result)
      and history.is_sound(result, row.version)
  }

  claim every written: history.History {
    if @by_bucket[bucket] is some(row)
        and history.spells(row.history, written)
        and history.is_sound(written, row.version) {
      succeeds and result == written
    }
  }

  row = @row(bucket)
  history.decode(row.history, row.version) catch flaw { fail Damage.bad_history(bucket, flaw) }
}

// Returns none for a damaged assignment, or any other kind of file.
pub fn try_decode(bytes: [u8]) -> State? {
  claim terminates
  claim if result is some(held) { holds(bytes, held) }
  claim every held: State {
    if bytes.utf8() is not none and holds(bytes, held) { result == held }
  }

  decode(try bytes.utf8()) catch _ { return none }
}

pub proof fn a_saved_file_reads_back(saved: State) { claim decode(encode(saved)) == saved }

pub proof fn holds_one_state(text: [u8], a: State, b: State) {
  claim if holds(text, a) and holds(text, b) { a == b }

  if holds(text, a) and holds(text, b) { rows_have_one_state(table_in(text)[1..], a, b) }
}

fn read_rows(text: Str) -> Rows {
  spec table = table_in(text)
  claim if succeeds { is_csv(text) }
  claim every held: State {
    if holds(text, held) { succeeds }
  }

  claim if succeeds {
    table.size > 0
      and is_header(table[0], result.is_tracked)
      and is_read_from(result.by_bucket, table[1..], result.is_tracked)
  }

  var reader = csv.named_reader(text, ',')
  is_tracked = reader.names.size == 3
  if reader.names != header(is_tracked) {
    fail if is_tracked { Damage.bad_tracked_header } else { Damage.bad_header }
  }

  proof csv.table_splits_at_first_record(reader.names, csv.without_bom(text, true), ',')
  spec var done: List<List<List<u8>>> = []
  var found = List<Row?>()
  found.grow_to(bucket_count, none)
  while reader.next() {
    invariant reader.separator_byte() == ','
      and reader.has_usable_header()
      and reader.names.size == 2 + Int(is_tracked)
    invariant table[1..] == done + csv.table_of(reader.remaining(), ',')
    invariant is_csv(text) == csv.is_table(reader.remaining(), ',', system.no_limit)
    invariant is_read_from(found, done, is_tracked)

    [number, version, ..] = reader.row else panic("the reader checks the number of cells")
    bucket = number.parse_digits(10) else fail Damage.bad_bucket(reader.line)
    if bucket >= bucket_count { fail Damage.bad_bucket(reader.line) }
    if not weights.is_version_name(version) { fail Damage.bad_version(reader.line) }
    spec done += [reader.row.map(cell => cell.bytes)]
    prove rows_for(bucket, table[1..]) >= rows_for(bucket, done)
    if found[bucket] is not none { fail Damage.second_owner(reader.line, bucket) }
    found[bucket] = Row { version, history: if is_tracked { reader.row[2] } else { "" } }
  }

  Rows { is_tracked, by_bucket: found }
}
