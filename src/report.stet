// Says how many buckets each version has, and which buckets moved.

import unicode
import ./allocation { Assignment, bucket_count }

// The buckets from `first` to `last`, inclusive, all went from one version to another.
data Move { first: Int, last: Int, from: Text, to: Text }

pub fn describe(previous: Assignment?, owners: Assignment) -> Text {
  before = previous
    else return "{count_table(["buckets"], [owners])}\nThis is a first assignment, so nothing moved.\n"

  moves = find_moves(before, owners)
  moved = moves.sum(move => move.last - move.first + 1)
  var text = count_table(["before", "after"], [before, owners])
  text.add("\n{moved} of {bucket_count} buckets moved.\n")
  for move in moves {
    buckets = if move.first == move.last { "{move.first}" } else { "{move.first}-{move.last}" }
    text.add("{buckets} {move.from} -> {move.to}\n")
  }

  text
}

// A row for each version, and a column of counts for each assignment.
fn count_table(headings: List<Text>, assignments: [Assignment]) -> Text {
  var counts = Map<Text, List<Int>>()
  for column, owners in assignments {
    for owner in owners {
      counts.get_or_insert(owner, List.filled(assignments.size, 0))[column] += 1
    }
  }

  var rows: List<List<Text>> = [["version"] + headings]
  for version in counts.keys().sorted() {
    rows.push([version] + counts[version].map(count => "{count}"))
  }

  unicode.format_table(rows, [:left, :right, :right])
}

fn find_moves(before: Assignment, after: Assignment) -> List<Move> {
  // Every bucket that changed owner is listed, and no other, with its real owners and only once.
  claim every bucket in 0..bucket_count {
    before[bucket] == after[bucket] or any move in result { move.first <= bucket <= move.last }
  }

  claim every move in result { is_true(move, before, after) }
  claim every at in 1..result.size { result[at - 1].last < result[at].first }

  var moves = List<Move>()
  for bucket, to in after {
    invariant every move in moves { is_true(move, before, after) and move.last < bucket }

    from = before[bucket]
    if from == to { continue }
    if moves.last() is some(run) and run.last == bucket - 1 and run.from == from and run.to == to {
      moves[moves.size - 1].last = bucket
    } else {
      moves.push(Move { first: bucket, last: bucket, from, to })
    }
  }

  moves
}

spec fn is_true(move: Move, before: Assignment, after: Assignment) -> Bool {
  0 <= move.first <= move.last < bucket_count
    and move.from != move.to
    and every bucket in move.first..=move.last {
      before[bucket] == move.from and after[bucket] == move.to
    }
}
