// Says how many buckets each version has, and which buckets moved.

import unicode
import ./allocation { Assignment, bucket_count }
import ./placement

part proofs/report

const alignments: List<unicode.Align> = [:left, :right, :right]

// The buckets from `first` to `last`, inclusive, all went from one version to another.
data Move { first: Int, last: Int, from: Text, to: Text }

pub fn describe(previous: Assignment?, owners: Assignment) -> Text {
  // The report is the table, the real number of moves and a line for each range, and nothing else.
  claim if previous is some(before) {
    result
      == count_table(["before", "after"], [before, owners])
        + "\n"
        + signed_decimal(placement.moves(before, owners))
        + " of 10000 buckets moved.\n"
        + find_moves(before, owners).flat_map(move => line_for(move))
  } else {
    result
      == count_table(["buckets"], [owners]) + "\nThis is a first assignment, so nothing moved.\n"
  }

  before = previous
    else return "{count_table(["buckets"], [owners])}\nThis is a first assignment, so nothing moved.\n"

  moves = find_moves(before, owners)
  moved = moves.sum(move => move.last - move.first + 1)
  var text = count_table(["before", "after"], [before, owners])
  text.add("\n{moved} of {bucket_count} buckets moved.\n")
  spec top = text.bytes
  for at, move in moves {
    invariant text == top + moves[..at].flat_map(done => line_for(done))

    text.add(move.line())
  }

  text
}

fn Move.line(self) -> Text {
  proved require @first <= @last
  claim result == line_for(self)

  buckets = if @first == @last { "{@first}" } else { "{@first}-{@last}" }
  "{buckets} {@from} -> {@to}\n"
}

spec fn line_for(move: Move) -> [u8] {
  signed_decimal(move.first)
    + (if move.last > move.first { "-" + signed_decimal(move.last) } else { [] })
    + " "
    + move.from
    + " -> "
    + move.to
    + "\n"
}

fn count_table(headings: List<Text>, assignments: [Assignment]) -> Text {
  claim result
    == unicode.format_table([["version"] + headings] + count_rows(assignments), alignments)

  unicode.format_table([["version"] + headings] + count_rows(assignments), alignments)
}

// A row for each version, and a column of counts for each assignment.
fn count_rows(assignments: [Assignment]) -> List<List<Text>> {
  claim every row in result { is_true_row(row, assignments) }

  // A version has a row just if it has a bucket, and only one, in order of name.
  claim every name: Text {
    (any row in result { row.first() == name }) == owns_any(name, assignments)
  }

  claim every at in 1..result.size { result[at - 1][0] < result[at][0] }

  counts = tally(assignments)
  counts.keys().sorted().map(version => [version] + counts[version].map(count => "{count}"))
}

spec fn is_true_row(row: [Text], assignments: [Assignment]) -> Bool {
  row.size == assignments.size + 1 and every column, owners in assignments {
    row[column + 1] == signed_decimal(owners.count_of(row[0]))
  }
}

spec fn owns_any(name: Text, assignments: [Assignment]) -> Bool {
  any owners in assignments { owners.has(name) }
}

// How many buckets each version has in each assignment.
fn tally(assignments: [Assignment]) -> Map<Text, List<Int>> {
  claim every name: Text { result.has(name) == owns_any(name, assignments) }
  claim every name, row in result {
    row.size == assignments.size
      and every column, owners in assignments { row[column] == owners.count_of(name) }
  }

  var counts = Map<Text, List<Int>>()
  for column, owners in assignments {
    invariant is_tallied(counts, assignments, column, 0)

    for bucket, owner in owners {
      invariant is_tallied(counts, assignments, column, bucket)

      counts.get_or_insert(owner, List.filled(assignments.size, 0))[column] += 1
    }
  }

  counts
}

fn find_moves(before: Assignment, after: Assignment) -> List<Move> {
  // Every bucket that changed owner is listed, and no other, with its real owners and only once.
  claim every bucket in 0..bucket_count {
    before[bucket] == after[bucket] or any move in result { move.first <= bucket <= move.last }
  }

  claim every move in result { is_true(move, before, after) }
  claim every at in 1..result.size { result[at - 1].last < result[at].first }
  claim result.sum(move => move.last - move.first + 1) == placement.moves(before, after)

  var moves = List<Move>()
  for bucket, to in after {
    invariant every move in moves { is_true(move, before, after) and move.last < bucket }
    invariant moves.sum(move => move.last - move.first + 1)
      == range_list(0, bucket).count(at => before.get(at) != after.get(at))

    from = before[bucket]
    if from == to { continue }
    if moves.last() is some(run) and run.last == bucket - 1 and run.from == from and run.to == to {
      moves[moves.size - 1].last = bucket
    } else {
      moves.push(Move { first: bucket, last: bucket, from, to })
    }
  }

  moves
}

spec fn is_true(move: Move, before: Assignment, after: Assignment) -> Bool {
  0 <= move.first <= move.last < bucket_count
    and move.from != move.to
    and every bucket in move.first..=move.last {
      before[bucket] == move.from and after[bucket] == move.to
    }
}
