import unicode

fn amounts(line: Str) -> Text {
  parse(line.words().map(word => "{word}"))
    .map(weight => "{weight.version}:{weight.amount}")
    .join(" ")
}

test "decimals become whole numbers in the same ratios" {
  expect amounts("stable=95 canary=5 off=0") == "stable:95 canary:5 off:0"
  expect amounts("a=99.9 b=0.025 c=7 d=.5 e=010.") == "a:99900 b:25 c:7000 d:500 e:10000"
  expect amounts("") == ""
}

test "no weight is too small or too large" {
  zeros = "0".repeat(6000)
  expect amounts("a=1 b=0.{zeros}1") == "a:1{zeros}0 b:1"
  expect amounts("a=1{zeros}") == "a:1{zeros}"
}

test "a name can have punctuation and any letters" {
  expect amounts("api:v2.1.0-rc+7=1 café,2=3") == "api:v2.1.0-rc+7:1 café,2:3"
}

test "anything but plain digits is refused as a weight" {
  number = each("", ".", "-1", "-0", "+1", "1e3", "5%", "1,5", "1.2.3", " 1", "NaN", "1,b=2", ".-1")
  argument = "a={number}"
  expect parse(["ok=1", argument]) fails BadWeight { problem: :bad_number, .. }
}

test "a name that is missing or can't be seen is refused" {
  expect parse(["5"]) fails BadWeight { argument: "5", problem: :no_equals_sign }
  name = each("", "a b", "a\n", "a\u{a0}", "\u{1b}[2J")
  expect parse(["{name}=1"]) fails BadWeight { problem: :bad_name, .. }
}

// The claims call `is_version_name` as the code does, so they wouldn't notice a slip in it.
test "a name can have any visible ASCII but =, and no space or control anywhere" {
  for code in 0..128 {
    c = Char(u8(code))
    for name in ["{c}", "{c}a", "a{c}", "a{c}b"] {
      expect is_version_name(name) == ('!' <= code <= '~' and code != '=')
    }
  }

  for c in "\u{85}\u{9b}\u{61c}\u{2003}\u{200e}\u{2028}\u{202e}\u{2066}\u{3000}".chars {
    expect not is_version_name("a{c}b")
  }
}

// This includes accents, which take no column of their own.
fn can_be_seen(c: Char) -> Bool {
  unicode.is_printable(c) and not c.is_space() and not unicode.is_default_ignorable(c)
}

fn is_accepted(name: Str) -> Bool {
  _ = parse(["{name}=1"]) catch _ { return false }
  true
}

test "every character of a weight's name can be seen, and any that can is allowed" {
  set_time_limit(120s)
  for code in 0..=0x10_ffff {
    c = Char.of(u32(code)) else continue
    if can_be_seen(c) {
      expect is_accepted("a{c}") == (c != '=')
    } else if unicode.is_default_ignorable(c) or unicode.char_width(c) == 0 or c.is_space() {
      for name in ["{c}", "{c}a", "a{c}", "a{c}b"] { expect not is_accepted(name) }
    }
  }
}

test "generated decimals keep their exact value" (whole: u32, thousandths: u16) {
  part_text = (Int(thousandths) % 1000).zero_pad(3)
  expect amounts("a={whole}.{part_text} b=1") == "a:{Int(whole) * 1000 + thousandths % 1000} b:1000"
}

type Digit = Int where 0 <= it <= 9

// The runs of zeros make weights that are far too large or too small for an Int or a float.
type Drawn { whole: List<Digit>, zeros_before: u8, zeros_after: u8, decimals: List<Digit>? }

fn text_of(digits: [Digit]) -> Text { digits.map(digit => "{digit}").join("") }

fn Drawn.before_point(self) -> Text { "0" + text_of(@whole) + "0".repeat(@zeros_before) }

fn Drawn.after_point(self) -> Text {
  if @decimals is some(digits) { "0".repeat(@zeros_after) + text_of(digits) } else { "" }
}

// This moves the decimal point in the text, so it shares no arithmetic with `parse`.
test "any number of weights, with any places, are scaled alike" (numbers: List<Drawn>) {
  places = numbers.map(number => number.after_point().size).max() else 0
  var arguments = List<Text>(), expected = List<Text>()
  for at, number in numbers {
    point = if number.decimals is none { "" } else { "." }
    arguments.push("v{at}={number.before_point()}{point}{number.after_point()}")
    shifted = number.before_point() + number.after_point().pad_end(places, '0')
    start = min(shifted.skip(0, "0"), shifted.size - 1)
    expected.push("v{at}:{shifted[start..]}")
  }

  expect amounts(arguments.join(" ")) == expected.join(" ")
}
