// Every measurement is a whole number of millimeters, and is shown without rounding.

pub type Centimeters = Decimal(1)
pub type Meters = Decimal(3)

// A number of centimeters with no unit, such as "68.5" or "137".
pub fn in_cm(mm: Int) -> Text {
  require mm >= 0

  if mm % 10 == 0 { "{mm / 10}" } else { "{mm / 10}.{mm % 10}" }
}

// A number of meters with no unit. It has a third decimal only if it needs one.
pub fn in_meters(mm: Int) -> Text {
  require mm >= 0

  rest = mm % 1000
  decimals = if rest % 10 == 0 { (rest / 10).zero_pad(2) } else { rest.zero_pad(3) }
  "{mm / 1000}.{decimals}"
}

pub fn cm(mm: Int) -> Text { "{in_cm(mm)} cm" }

pub fn meters(mm: Int) -> Text { "{in_meters(mm)} m" }

expect cm(1370) == "137 cm"
expect cm(685) == "68.5 cm"
expect meters(0) == "0.00 m"
expect meters(6050) == "6.05 m"
expect meters(6005) == "6.005 m"

test "a quoted length reads back as the same millimeters" (mm: u16) {
  expect Meters.read(in_meters(mm))?.units == Int(mm)
  expect Centimeters.read(in_cm(mm))?.units == Int(mm)
}
