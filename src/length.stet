// Lengths. People read and type metres, and the program keeps whole centimetres, so that a recorded
// depth is never rounded.

// The limits are far beyond any real well. They're here to keep the arithmetic in range.
pub const max_depth = 2_000_000         // 20 km
pub const max_position = 2_000_000_000  // 20,000 km

// Centimetres below the ground.
pub type Depth = Int where 0 <= it <= max_depth

// Centimetres above sea level, or above any mark that all the wells share.
pub type Height = Int where -max_depth <= it <= max_depth

// Centimetres along the line of wells.
pub type Position = Int where -max_position <= it <= max_position

type Metres = Decimal(2)

const digits = ascii_set("0123456789")

// Reads metres, as in "12.5" or "12.5 m", and returns centimetres.
pub fn parse_metres(text: Str) -> Int? {
  // Even a zero is refused as a third decimal, since the point in "1.130" may be between thousands.
  if text.cut('.').1 is some(decimals) and decimals.skip(0, digits) > Metres.places { return none }
  typed = try Metres.read(text.trim().trim_suffix("m").trim())
  typed.units
}

// Writes centimetres as metres, with no unit.
pub fn metres(centimetres: Int) -> Text {
  Metres.units(centimetres).text().without_trailing_zeros()
}

expect parse_metres(" 12.5 m") == 1250
expect parse_metres("-3") == -300
expect parse_metres(each("", "m", "1,5", "1.234", "12 ft", "12 cm", "99999999999999999999")) is none
expect metres(1250) == "12.5" and metres(3000) == "30" and metres(-5) == "-0.05"

test "a length reads back as it was written" (position: Position) {
  expect parse_metres(metres(position)) == position
}
