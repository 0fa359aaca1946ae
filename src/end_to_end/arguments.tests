// What the command line accepts, and how it explains a refusal.

import server/scenarios { read_file, run_command }
import ./commands { already_exists, expect_refusal, with_tool }
import ./files { at_5_percent, file_of, tracked_at_25_percent }

test "a refusal is explained, and writes nothing" with scenarios {
  with_tool(() => {
    expect_refusal(
      "-o new a=0",
      1,
      "no version has a positive weight, so the buckets would have no owner",
    )
    expect_refusal(
      "-p live -o live a=1 a=2",
      1,
      `"a" is listed twice: give each version one weight`,
    )
    expect_refusal(
      "-o new a=-1",
      2,
      `"a=-1": a weight has to be zero or more, in plain digits such as 5 or 0.25`,
    )
    expect_refusal("-p live a=1", 2, "--out is needed (see --help)")
    expect_refusal("-p new -o new a=1", 2, `"new": no such file or folder`)
    expect_refusal(
      "-p short -o live a=1",
      2,
      "the previous assignment is damaged: bucket 1 has no owner",
    )
    expect_refusal("-o live a=1", 2, already_exists)
    expect_refusal(
      "-o no/new a=1",
      3,
      `the assignment may not have been saved: "no/new": no such file or folder`,
    )
  })
}

test "a second --out or --previous is refused, in any form and for any file" with scenarios {
  with_tool(() => {
    for (long, short, other) in [("--out", "-o", "-p live"), ("--previous", "-p", "-o new")] {
      forms = ["{long} ", "{long}=", "{short} ", "{short}"]
      for first in forms {
        for second in forms {
          for file in ["live", "new"] {
            expect_refusal(
              "{first}{file} {other} a=1 {second}live",
              2,
              "{long} was given twice (see --help)",
            )
          }
        }
      }
    }
  })
}

test "a weight that starts with a dash isn't taken for a second --out" with scenarios {
  with_tool(() => {
    expect_refusal(
      "--previous live --out live stable=95 -old=5",
      2,
      "--out was given twice (see --help)",
    )
    expect read_file("ld=5") is none

    expect run_command("--previous live --out live stable=95 -- -old=5").exit_code == 0
    expect read_file("live") == file_of([("-old", 500), ("stable", 9500)])
  })
}

test "a weight that starts like a negative number needs no -- before it" with scenarios {
  with_tool(() => {
    name = each("-1", "-.5", "-1a")
    expect run_command("-o new stable=95 {name}=5").exit_code == 0
    expect read_file("new") == file_of([(name, 500), ("stable", 9500)])
  })
}

// A byte-order mark comes along with `$(cat weights.txt)`, and a zero-width space with a paste.
test "an invisible character doesn't turn a live version into a new one" with scenarios {
  with_tool(() => {
    for stable in ["\u{feff}stable", "stable\u{200b}"] {
      expect run_command("-p live -o live {stable}=95 canary=5").exit_code == 2
      expect read_file("live") == at_5_percent()
    }
  })
}

test "buckets can be moved off a name that has an invisible character" with scenarios {
  with_tool(() => {
    scenarios.write_file("live", file_of([("canary", 500), ("\u{feff}stable", 9500)]))
    expect run_command("-p live -o live stable=95 canary=5").exit_code == 0
    expect read_file("live") == at_5_percent()
  })
}

const out_is_a_weight = "--out looks like a weight: give it the file to save, "
  + "and write ./NAME if that really is the file's name (see --help)"

// The first is what a script runs for `-o $OUT stable=95 canary=5` if $OUT is empty.
test "a weight isn't taken for a forgotten --out" with scenarios {
  with_tool(() => {
    expect_refusal("-p live -o stable=95 canary=5", 2, out_is_a_weight)
    expect_refusal("-p live -old=5 stable=95", 2, out_is_a_weight)
    expect read_file("stable=95") is none and read_file("ld=5") is none
  })
}

// Pieces of an argument, some of which make a weight and some of which only come close.
table Prefix | text: Str {
  bare       | ""
  dash       | "-"
  dots       | ".."
  hidden     | "."
  folder     | "sub/"
  here       | "./"
  above      | "../here/"
  root       | "/here/"
}

table Suffix | text: Str {
  whole      | "=95"
  zero       | "=0"
  fraction   | "=.5"
  point      | "=5."
  huge       | "=18446744073709551617.000"
  word       | "=prod.csv"
  signed     | "=-1"
  twice      | "=1=2"
  blank      | "="
  nothing    | ""
}

table Stem  | text: Str {
  plain     | "stable"
  dotted    | "v1.2"
  accented  | "caf\u{e9}"
  invisible | "a\u{200b}"
}

table Spelling | text: Str | is_joined: Bool {
  long         | "--out "  | false
  long_joined  | "--out="  | true
  short        | "-o "     | false
  short_joined | "-o"      | true
}

// Whether the name is a weight is settled by giving it to the program as one.
test "--out is refused just if it would be accepted as a weight, and isn't plainly a path" (
  prefix: Prefix,
  stem: Stem,
  suffix: Suffix,
  spelling: Spelling,
) with scenarios {
  set_time_limit(120s)
  with_tool(() => {
    scenarios.write_file("sub/other", "")
    scenarios.write_file("tracked", tracked_at_25_percent())
    name = "{prefix.text}{stem.text}{suffix.text}"
    is_path = prefix is :here | :above | :root
    file = if is_path { "{stem.text}{suffix.text}" } else { name }

    // A value that starts with a dash has to be joined to its option.
    option = if prefix == :dash and not spelling.is_joined { "-o" } else { spelling.text }
    out = "{option}{name}"
    if not is_path and run_command("-o probe -- other=1 {name}").exit_code == 0 {
      for rest in ["a=1", "", "a=0", "a=x", "--back-to 1", "--back-to x", "--back-to 1 a=1"] {
        expect_refusal("-p tracked {out} {rest}".trim(), 2, out_is_a_weight)
      }

      expect_refusal("--track {out} a=1", 2, out_is_a_weight)
      expect read_file(file) is none
    } else {
      expect run_command("{out} stable=95 canary=5").exit_code == 0
      expect read_file(file) == at_5_percent()
    }
  })
}
