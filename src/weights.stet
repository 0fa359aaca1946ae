// Reads weights that are written as VERSION=WEIGHT.

import big { Integer, Nat }
import system
import unicode
import ./allocation { Weight }

part proofs/weights

pub table Problem | message: LogLine {
  no_equals_sign  | "expected VERSION=WEIGHT, as in canary=5"
  bad_name        | "a version needs a name, with no spaces or control characters"
  invisible       | "the name has an invisible character in it, so type it again"
  bad_number      | "a weight has to be zero or more, in plain digits such as 5 or 0.25"
}

pub data BadWeight { argument: Text, problem: Problem }

pub BadWeight is Shown {
  fn text(self) -> LogLine { "{@argument}: {@problem.message}" }
}

// A weight as it was written: `digits`, with a decimal point `places` from the right.
type Written { version: Text, digits: Nat, places: Size }

pub fn is_version_name(name: Str) -> Bool {
  not name.is_empty()
    and not name.has('=')
    and name.char_list().all(c => not c.is_space() and not c.is_unsafe_to_print())
}

// A name with one of these looks like a live version's, but would take all of its buckets. Only the
// weights are checked, so that buckets can still be moved off such a name in a previous file.
fn has_invisible_char(name: Str) -> Bool {
  name.char_list().any(c => not unicode.is_printable(c) or unicode.is_default_ignorable(c))
}

spec fn name_in(argument: [u8]) -> [u8] { argument.cut('=').0 }

spec fn number_in(argument: [u8]) -> [u8] { argument.cut('=').1 else [] }

spec fn decimals_in(argument: [u8]) -> [u8] { number_in(argument).cut('.').1 else [] }

// The number without its decimal point.
spec fn digits_in(argument: [u8]) -> [u8] { number_in(argument).cut('.').0 + decimals_in(argument) }

spec fn is_above_zero(argument: [u8]) -> Bool {
  any digit in digits_in(argument) { '1' <= digit <= '9' }
}

spec fn is_well_formed(argument: Str) -> Bool {
  is_version_name(argument.cut('=').0)
    and not has_invisible_char(argument.cut('=').0)
    and digits_in(argument).size > 0
    and every digit in digits_in(argument) { '0' <= digit <= '9' }
}

// An argument's weight is its numerator over its denominator, which for a=1.25 is 125 over 100.
spec fn numerator(argument: [u8]) -> Int { value_of_digits(digits_in(argument), 10) }

spec fn denominator(argument: [u8]) -> Int { big.power(10, decimals_in(argument).size) }

// True if `x` is to `y` as the weight in `a` is to the weight in `b`.
spec fn same_ratio(x: Int, y: Int, a: [u8], b: [u8]) -> Bool {
  x * denominator(a) * numerator(b) == y * denominator(b) * numerator(a)
}

// Multiplies all of the weights by the same power of ten, so that they're whole numbers in exactly
// the ratios that were written.
pub fn parse(arguments: [Text]) -> List<Weight> {
  claim terminates
  claim succeeds == every argument in arguments { is_well_formed(argument) }
  claim if succeeds {
    result.size == arguments.size and every at, weight in result {
      weight.version == name_in(arguments[at]) and is_version_name(weight.version)
    }
  }

  claim if succeeds {
    every i, x in result {
      every j, y in result {
        same_ratio(x.amount.value(), y.amount.value(), arguments[i], arguments[j])
      }
    }
  }

  // However tiny a weight is, it's never read as zero, and a zero is never read as anything else.
  claim if succeeds {
    every at, weight in result {
      if is_above_zero(arguments[at]) {
        weight.amount.value() > 0
      } else {
        weight.amount.value() == 0
      }
    }
  }

  written = arguments.map(argument => parse_one(argument))
  places = written.map(weight => weight.places).max() else return []
  scaled = written.map(weight => weight.scaled_to(places))
  prove every at, weight in scaled {
    is_scaled(weight.amount.value(), arguments[at], big.power(10, places))
  }

  scaled
}

pub fn is_weight(argument: Str) -> Bool {
  claim result == is_well_formed(argument)

  _ = parse_one(argument) catch _ { return false }
  true
}

// Moves the decimal point `places` to the right.
fn Written.scaled_to(self, places: Size) -> Weight {
  proved require places >= @places
  claim result.version == @version
  claim result.amount.value() * big.power(10, @places) == @digits.value() * big.power(10, places)
  claim if @digits.value() > 0 { result.amount.value() > 0 } else { result.amount.value() == 0 }

  proof big.exponents_add(10, places - @places, @places)
  scale = Integer.from_int(10).pow(places - @places)
  Weight { version: @version, amount: @digits.to_integer().mul(scale) }
}

fn parse_one(argument: Str) -> Written {
  claim succeeds == is_well_formed(argument)
  claim if succeeds {
    result.version == name_in(argument)
      and is_version_name(result.version)
      and result.digits.value() == numerator(argument)
      and result.places == decimals_in(argument).size
  }

  claim if succeeds { (result.digits.value() > 0) == is_above_zero(argument) }

  // Cut at the first sign, or `a=1,b=2` would give everything to a version called `a=1,b`.
  (version, some(number)) = argument.cut('=')
    else fail BadWeight { argument, problem: :no_equals_sign }
  if not is_version_name(version) { fail BadWeight { argument, problem: :bad_name } }
  if has_invisible_char(version) { fail BadWeight { argument, problem: :invisible } }

  (whole, after_point) = number.cut('.')
  decimals = after_point else ""
  digits = Nat.parse_decimal("{whole}{decimals}", system.no_limit)
    else fail BadWeight { argument, problem: :bad_number }
  proof zero_has_only_zeros(digits_in(argument))
  Written { version, digits, places: decimals.size }
}
