// Every measurement is a whole number of millimeters, and is shown without rounding.

type Centimeters = Decimal(1)
type Meters = Decimal(3)

// A number of centimeters with no unit, such as "68.5" or "137".
pub fn in_cm(mm: Int) -> Text {
  require mm >= 0

  if mm % 10 == 0 { "{mm / 10}" } else { "{mm / 10}.{mm % 10}" }
}

// A number of meters with no unit. It has a third decimal only if it needs one.
pub fn in_meters(mm: Int) -> Text {
  require mm >= 0

  rest = mm % 1000
  decimals = if rest % 10 == 0 { (rest / 10).zero_pad(2) } else { rest.zero_pad(3) }
  "{mm / 1000}.{decimals}"
}

// The same with no zeros at the end, such as "0.1" or "1000".
pub fn in_round_meters(mm: Int) -> Text {
  var text = in_meters(mm)
  while text.ends_with("0") { text.truncate(text.size - 1) }
  text.strip_suffix(".") else text
}

// A no-break space keeps the two on one line.
pub fn with_unit(number: Str, unit: Str) -> Text { "{number}\u{a0}{unit}" }

pub fn cm(mm: Int) -> Text { with_unit(in_cm(mm), "cm") }

pub fn meters(mm: Int) -> Text { with_unit(in_meters(mm), "m") }

pub fn read_cm(entry: Str) -> Int? { Centimeters.read(number_in(entry, "cm"))?.units }

pub fn read_meters(entry: Str) -> Int? { Meters.read(number_in(entry, "m"))?.units }

// People may type the unit too, or a decimal comma, or paste a length that the page quoted.
fn number_in(entry: Str, unit: Str) -> Text {
  spaced = entry.replace("\u{a0}", " ")
  trimmed = spaced.trim()
  (trimmed.strip_suffix(unit) else trimmed).trim().replace(",", ".")
}

expect read_cm(" 68,5") == 685 and read_meters("6") == 6000
expect read_cm("68.55") is none and read_meters("600 cm") is none and read_meters("") is none
expect cm(1370) == "137\u{a0}cm"
expect cm(685) == "68.5\u{a0}cm"
expect [0, 100, 6005, 1_000_000].map(in_round_meters) == ["0", "0.1", "6.005", "1000"]
expect meters(0) == "0.00\u{a0}m"
expect meters(6050) == "6.05\u{a0}m"
expect meters(6005) == "6.005\u{a0}m"

test "a quoted length reads back as the same millimeters" (mm: u16) {
  expect read_meters(meters(mm)) == Int(mm)
  expect read_cm(cm(mm)) == Int(mm)
}
