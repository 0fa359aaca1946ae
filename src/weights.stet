// Reads weights that are written as VERSION=WEIGHT.

import big { Integer, Nat }
import system
import ./allocation { Weight }

pub table Problem | message: LogLine {
  no_equals_sign  | "expected VERSION=WEIGHT, as in canary=5"
  bad_name        | "a version needs a name, with no spaces or control characters"
  bad_number      | "a weight has to be zero or more, in plain digits such as 5 or 0.25"
}

pub data BadWeight { argument: Text, problem: Problem }

pub BadWeight is Shown {
  fn text(self) -> LogLine { "{@argument}: {@problem.message}" }
}

// A weight as it was written: `digits`, with a decimal point `places` from the right.
type Written { version: Text, digits: Nat, places: Size }

pub fn is_version_name(name: Str) -> Bool {
  not name.is_empty() and name.char_list().all(c => not c.is_space() and not c.is_unsafe_to_print())
}

// Multiplies all of the weights by the same power of ten, so that they're whole numbers in exactly
// the ratios that were written.
pub fn parse(arguments: [Text]) -> List<Weight> {
  written = arguments.map(argument => parse_one(argument))
  places = written.map(weight => weight.places).max() else return []
  written.map(weight => {
    scale = Integer.from_int(10).pow(places - weight.places)
    Weight { version: weight.version, amount: weight.digits.to_integer().mul(scale) }
  })
}

fn parse_one(argument: Str) -> Written {
  // Cut at the first sign, or `a=1,b=2` would give everything to a version called `a=1,b`.
  (version, some(number)) = argument.cut('=')
    else fail BadWeight { argument, problem: :no_equals_sign }
  if not is_version_name(version) { fail BadWeight { argument, problem: :bad_name } }

  (whole, after_point) = number.cut('.')
  decimals = after_point else ""
  digits = Nat.parse_decimal("{whole}{decimals}", system.no_limit)
    else fail BadWeight { argument, problem: :bad_number }
  Written { version, digits, places: decimals.size }
}
