part of assignment_file

// True if `found` has the cells from each of `rows` and no others, and no bucket had two rows.
spec fn is_read_from(found: [Row?], rows: [List<List<u8>>], is_tracked: Bool) -> Bool {
  found.size == bucket_count
    and (every row in rows {
      bucket_in(row) is some(bucket)
        and 0 <= bucket < found.size
        and found[bucket] is some(cells)
        and row[1] == cells.version
        and if is_tracked { row.size == 3 and row[2] == cells.history } else { row.size == 2 }
    })
    and (every bucket, slot in found { rows_for(bucket, rows) == Int(slot is not none) })
    and every slot in found {
      if slot is some(cells) { weights.is_version_name(cells.version) }
    }
}

// The cells that `encode` gives to the CSV writer.
spec fn table_for(saved: State) -> List<List<Text>> {
  [header(saved.is_tracked())] + range_list(0, bucket_count).map(bucket => row_for(bucket, saved))
}

proof fn written_table_holds(text: [u8], saved: State) {
  require csv.is_written_table(text, table_for(saved), ',', false)
  claim holds(text, saved)

  csv.written_table_reads_back(text, table_for(saved), ',', false)
  rows = table_in(text)[1..]
  prove every bucket, row in rows { bucket_in(row) == bucket and is_row_of(row, saved) } by {
    number_reads_back(bucket, 0)
    prove table_for(saved)[bucket + 1] == row_for(bucket, saved)
  }

  prove every bucket in 0..bucket_count { rows_for(bucket, rows) == 1 } by {
    numbered_rows_are_single(rows, bucket)
  }
}

proof fn numbered_rows_are_single(rows: [List<List<u8>>], bucket: Int) {
  require every at, row in rows { bucket_in(row) == at }
  claim rows_for(bucket, rows) == Int(0 <= bucket < rows.size)

  if rows.size > 0 { numbered_rows_are_single(rows[..rows.size - 1], bucket) }
}
