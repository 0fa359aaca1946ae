part of report

// True if `counts` covers the assignments before `column`, and that one's buckets before `bucket`.
spec fn is_tallied(
  counts: Map<Text, List<Int>>,
  assignments: [Assignment],
  column: Int,
  bucket: Int,
) -> Bool {
  require 0 <= bucket <= bucket_count

  (every name: Text {
    counts.has(name)
      == any at, owners in assignments { counted(owners, at, column, bucket).has(name) }
  })
    and every name, row in counts {
      row.size == assignments.size and every at, owners in assignments {
        row[at] == counted(owners, at, column, bucket).count_of(name)
      }
    }
}

spec fn counted(owners: Assignment, at: Int, column: Int, bucket: Int) -> [Text] {
  require 0 <= bucket <= bucket_count

  if at < column { owners } else if at == column { owners[..bucket] } else { [] }
}
