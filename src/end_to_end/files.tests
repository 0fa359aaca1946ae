// The files that the tests start from and expect, and ways to read one back.

import server/scenarios { read_file }

// The file that gives each version in turn a run of buckets.
pub fn file_of(runs: [(Str, Size)]) -> Text {
  var text = "bucket,version\n", bucket = 0
  for (version, count) in runs {
    for _ in 0..count {
      text.add("{bucket},{version}\n")
      bucket += 1
    }
  }

  text
}

pub fn at_5_percent() -> Text { file_of([("canary", 500), ("stable", 9500)]) }

pub fn at_25_percent() -> Text {
  file_of([("canary", 500), ("stable", 7500), ("canary", 2000)])
}

pub fn at_50_percent() -> Text {
  file_of([("canary", 500), ("stable", 5000), ("canary", 4500)])
}

// The tracked file that gives each history in turn to a run of buckets.
pub fn tracked_file_of(runs: [(Str, Size)]) -> Text {
  cells = runs.map(((history, _)) => "{history.cut_last('=').1 else ""},{history}")
  file_of(List.filled_by(runs.size, at => (cells[at][..], runs[at].1)))
    .replace("bucket,version", "bucket,version,history")
}

pub fn tracked_at_5_percent() -> Text { tracked_file_of([("1=canary", 500), ("1=stable", 9500)]) }

pub fn tracked_at_25_percent() -> Text {
  tracked_file_of([("1=canary", 500), ("1=stable", 7500), ("1=stable 2=canary", 2000)])
}

pub fn tracked_back_at_5_percent() -> Text {
  tracked_file_of([("1=canary", 500), ("1=stable", 7500), ("1=stable 2=canary 3=stable", 2000)])
}

// The lines after the header.
pub fn rows_in(path: Str) -> List<Text> {
  text = read_file(path) else panic("the file is missing")
  text.lines()[1..].map(row => "{row}")
}

// The file may be plain or tracked, but has no name that needs quotes.
pub fn owners_in(path: Str) -> List<Text> {
  rows_in(path).map(row => "{row.split(',').get(1) else panic("a row has a version")}")
}
