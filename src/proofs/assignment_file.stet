part of assignment_file

// True if `found` has the owner from each of `rows` and no others, and no bucket had two rows.
spec fn is_read_from(found: [Text?], rows: [List<List<u8>>]) -> Bool {
  found.size == bucket_count
    and (every row in rows {
      bucket_in(row) is some(bucket)
        and 0 <= bucket < found.size
        and found[bucket] is some(owner)
        and row[1] == owner
    })
    and (every bucket, slot in found { rows_for(bucket, rows) == Int(slot is not none) })
    and every slot in found {
      if slot is some(owner) { weights.is_version_name(owner) }
    }
}

// The cells that `encode` gives to the CSV writer.
spec fn table_for(owners: Assignment) -> List<List<Text>> {
  header: List<Text> = ["bucket", "version"]
  [header] + range_list(0, bucket_count).map(bucket => row_for(bucket, owners))
}

spec fn row_for(bucket: Int, owners: Assignment) -> List<Text> {
  if 0 <= bucket < bucket_count { ["{bucket}", owners[bucket]] } else { [] }
}

proof fn written_table_spells(text: [u8], owners: Assignment) {
  require csv.is_written_table(text, table_for(owners), ',', false)
  claim is_csv(text) and spells(text, owners)

  csv.written_table_reads_back(text, table_for(owners), ',', false)
  rows = table_in(text)[1..]
  prove every bucket, row in rows { bucket_in(row) == bucket and row[1] == owners[bucket] } by {
    number_reads_back(bucket, 0)
    prove table_for(owners)[bucket + 1] == row_for(bucket, owners)
  }

  prove every bucket in 0..bucket_count { rows_for(bucket, rows) == 1 } by {
    numbered_rows_are_single(rows, bucket)
  }
}

proof fn numbered_rows_are_single(rows: [List<List<u8>>], bucket: Int) {
  require every at, row in rows { bucket_in(row) == at }
  claim rows_for(bucket, rows) == Int(0 <= bucket < rows.size)

  if rows.size > 0 { numbered_rows_are_single(rows[..rows.size - 1], bucket) }
}
