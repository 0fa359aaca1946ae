// Decides which buckets each version gets, once the counts are known. A list of owners has the name
// of one version for each bucket.

// How many buckets each version is due.
pub type Counts = Map<Text, Size>

pub spec fn due(counts: Counts, version: Text) -> Int { counts.get(version) else 0 }

pub spec fn has_counts(owners: [Text], counts: Counts) -> Bool {
  every version: Text { owners.count_of(version) == due(counts, version) }
}

// Gives each version one run of buckets, in the order of `counts`.
pub fn lay_out(counts: Counts) -> List<Text> {
  claim result.size == counts.values().sum() and has_counts(result, counts)

  var owners = List<Text>()
  for version, count in counts {
    invariant every name: Text {
      owners.count_of(name) == if _rest.has(name) { 0 } else { due(counts, name) }
    }

    owners.append(List.filled(count, version))
  }

  owners
}

// Each version keeps as many of its buckets as its count allows, lowest first. The rest go to the
// versions that need more, in the order of `counts`.
pub fn rearrange(previous: [Text], counts: Counts) -> List<Text> {
  proved require previous.size == counts.values().sum()
  claim result.size == previous.size and has_counts(result, counts)

  var needed = copy counts
  var kept = List<Text?>()
  for owner in previous {
    if needed.get(owner) is some(count) and count > 0 {
      needed[owner] = count - 1
      kept.push(owner)
    } else {
      kept.push(none)
    }
  }

  fill_gaps(kept, lay_out(needed))
}

fn fill_gaps(kept: [Text?], arrivals: [Text]) -> List<Text> {
  var owners = List<Text>(), used = 0
  for slot in kept {
    if slot is some(owner) {
      owners.push(owner)
    } else {
      owners.push(arrivals[used])
      used += 1
    }
  }

  owners
}
