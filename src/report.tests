// Each letter is the owner of one bucket, and z owns the rest.
fn starting_with(letters: Str) -> Assignment {
  letters.pad_end(bucket_count, 'z').char_list().map(letter => "{letter}")
}

test "a first assignment has only counts" {
  expect describe(none, starting_with("bba")) == """
    version  buckets
    a              1
    b              2
    z           9997

    This is a first assignment, so nothing moved.

    """
}

test "neighbors share a line only if they made the same move" {
  expect describe(starting_with("aaaaabbx"), starting_with("ccacdddz")) == """
    version  before  after
    a             5      1
    b             2      0
    c             0      3
    d             0      3
    x             1      0
    z          9992   9993

    7 of 10000 buckets moved.
    0-1 a -> c
    3 a -> c
    4 a -> d
    5-6 b -> d
    7 x -> z

    """
}

test "no moves, and all of them" {
  all_z = starting_with("")
  expect describe(all_z, all_z).ends_with("\n0 of 10000 buckets moved.\n")
  expect describe(all_z, starting_with("a".repeat(bucket_count)))
    .ends_with("\n10000 of 10000 buckets moved.\n0-9999 z -> a\n")
}
