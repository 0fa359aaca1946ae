part of assignment_file

// True if `found` has the cells from each of `rows` and no others, and no bucket had two rows.
spec fn is_read_from(found: [Row?], rows: [List<List<u8>>], is_tracked: Bool) -> Bool {
  found.size == bucket_count
    and (every row in rows {
      bucket_in(row) is some(bucket)
        and 0 <= bucket < found.size
        and found[bucket] is some(cells)
        and row[1] == cells.version
        and if is_tracked { row.size == 3 and row[2] == cells.history } else { row.size == 2 }
    })
    and (every bucket, slot in found { rows_for(bucket, rows) == Int(slot is not none) })
    and has_valid_versions(found)
}

spec fn has_valid_versions(found: [Row?]) -> Bool {
  every slot in found {
    if slot is some(cells) { weights.is_version_name(cells.version) }
  }
}

// True if every bucket has a row, with its owner and any history in `held`.
spec fn Rows.spell(self, held: State) -> Bool {
  @by_bucket.size == bucket_count
    and @is_tracked == (held.histories is not none)
    and every bucket in 0..bucket_count { spells_bucket(@by_bucket[bucket], bucket, held) }
}

spec fn spells_bucket(slot: Row?, bucket: Int, held: State) -> Bool {
  0 <= bucket < bucket_count
    and slot is some(cells)
    and cells.version == held.owners[bucket]
    and if held.histories is some(histories) {
      history.spells(cells.history, histories[bucket])
    } else {
      true
    }
}

proof fn rows_have_one_state(rows: [List<List<u8>>], a: State, b: State) {
  require are_rows_of(rows, a)
    and are_rows_of(rows, b)
    and (a.histories is none) == (b.histories is none)
  claim a == b

  if a.histories is some(x) and b.histories is some(y) {
    prove every bucket in 0..bucket_count { x[bucket] == y[bucket] } by {
      if rows.first_where(row => bucket_in(row) == bucket) is some(row) {
        prove is_row_of(row, a) and is_row_of(row, b)
      }
    }
  }
}

// True if `table` is the cells that `encode` gives to the CSV writer, or the first rows of them.
spec fn is_table_for(table: [List<Text>], saved: State) -> Bool {
  table.size > 0
    and table[0] == header(saved.is_tracked())
    and every at in 1..table.size { is_row_for(table[at], at - 1, saved) }
}

spec fn is_row_for(row: [Text], bucket: Int, saved: State) -> Bool {
  0 <= bucket < bucket_count
    and row.size == 2 + Int(saved.is_tracked())
    and row[0] == signed_decimal(bucket)
    and row[1] == saved.owners[bucket]
    and if saved.histories is some(histories) {
      history.spells(row[2], histories[bucket])
    } else {
      true
    }
}

proof fn written_table_holds(text: [u8], table: [List<Text>], saved: State) {
  require table.size == bucket_count + 1 and is_table_for(table, saved)
  require csv.is_written_table(text, table, ',', false)
  claim holds(text, saved)

  csv.written_table_reads_back(text, table, ',', false)
  rows = table_in(text)[1..]
  prove every bucket, row in rows { bucket_in(row) == bucket and is_row_of(row, saved) }

  prove every bucket in 0..bucket_count { rows_for(bucket, rows) == 1 } by {
    numbered_rows_are_single(rows, bucket)
  }
}

proof fn numbered_rows_are_single(rows: [List<List<u8>>], bucket: Int) {
  require every at, row in rows { bucket_in(row) == at }
  claim rows_for(bucket, rows) == Int(0 <= bucket < rows.size)

  if rows.size > 0 { numbered_rows_are_single(rows[..rows.size - 1], bucket) }
}
