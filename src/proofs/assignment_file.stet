part of assignment_file

// True if `found` has the owner from each of `rows` and no others, and no bucket had two rows.
spec fn is_read_from(found: [Text?], rows: [List<List<u8>>]) -> Bool {
  found.size == bucket_count
    and (every row in rows {
      bucket_in(row) is some(bucket)
        and 0 <= bucket < found.size
        and found[bucket] is some(owner)
        and row[1] == owner
    })
    and (every bucket, slot in found { rows_for(bucket, rows) == Int(slot is not none) })
    and every slot in found {
      if slot is some(owner) { weights.is_version_name(owner) }
    }
}
