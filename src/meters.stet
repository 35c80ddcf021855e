// Heights and depths as people write them, in meters.
import ./slope { Height }

pub const expected = "a height in meters, from -1000000 to 1000000"

// Rounds to the nearest millimeter, since surveys are often saved with more digits than they have.
pub fn to_height(meters: F64) -> Height? { Height.of(try (meters * 1000.0).round().to_int()) }

pub fn parse(word: [u8]) -> Height? { to_height(try word.to_float()) }

pub fn text(millimeters: Int) -> Text {
  sign = if millimeters < 0 { "-" } else { "" }
  "{sign}{millimeters.abs() / 1000}.{(millimeters.abs() % 1000).zero_pad(3)}"
}

test parse {
  "12"          => 12_000
  "-0.25"       => -250
  "101.2349997" => 101_235
  "1e3"         => 1_000_000
  "1000000"     => 1_000_000_000
  "1000000.001" => none
  "1e300"       => none
  "nan"         => none
  "12m"         => none
}

expect text(-5) == "-0.005"

test "a height reads back exactly" (height: Height) { expect parse(text(height)) == height }
