// The command line, which has three forms:
//
//   buckets [--track] [--previous FILE [--overwrite]] --out FILE VERSION=WEIGHT...
//   buckets --back-to STEP --previous FILE [--overwrite] --out FILE
//   buckets --log FILE

import cli
import ./weights

// Divides 10,000 traffic buckets among versions by weight, and says which buckets moved.
pub data Options {
  weights: List<Text>,  // a weight for each version, as in stable=99.5 canary=0.5
  previous: cli.File?,  // the assignment to move as few buckets from as possible
  out: cli.File?,       // where to write, which may be the previous file (required without --log)
  overwrite: Bool,      // with --previous, replace the --out file whatever it holds
  track: Bool,          // save each bucket's history too, so that it can go back to a past owner
  back_to: Text?,       // in place of weights, go back to this step of a tracked --previous
  log: cli.File?,       // print every step in this file, and do nothing else
}
  where log is not none or not (out is some(file) and looks_like_a_weight(file.text())),
    "--out looks like a weight: give it the file to save, and write ./NAME if that really is the file's name",
    back_to is none or (weights.is_empty() and log is none),
    "--back-to can't be given with a weight or --log",
    back_to is none or previous is not none, "--back-to needs --previous",
    out is not none or log is not none, "--out is needed",
    log is none
      or (weights.is_empty() and previous is none and out is none and not overwrite and not track),
    "--log can't be given with a weight or another option"

pub Options is cli.Cli {
  weights as "VERSION=WEIGHT",
  previous as "-p --previous FILE",
  out as "-o --out FILE",
  back_to as "--back-to STEP",
  log as "--log FILE"
}

// If a script's `-o $OUT` has an empty variable, the first weight takes the file's place.
fn looks_like_a_weight(name: Str) -> Bool {
  weights.is_weight(name) and not ["./", "../", "/"].any(start => name.starts_with(start))
}
