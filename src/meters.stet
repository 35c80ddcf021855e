// Heights and depths as people write them, in meters.
import decimal { Written }
import ./slope { Height }

pub const expected = "a height in meters, from -1000000 to 1000000"

// Rounds to the nearest millimeter, since surveys are often saved with more digits than they have.
// Exactly half goes away from zero.
pub fn parse(word: [u8]) -> Height? { to_height(word, try word.to_float()) }

// No two numbers with at most this many digits have the same nearest float.
const exact_digits = 15

// This is `parse`, for a caller who has already read `word` as the float `meters`.
//
// Reading numbers as floats never swaps their order. So the digits, which are slower, are needed
// only if the word has the very same float as a half, and is long enough to differ from it.
pub fn to_height(word: [u8], meters: F64) -> Height? {
  below = try (meters.abs() * 1000.0).to_int(0, 1_000_000_000)
  half = (F64(below) + 0.5) / 1000.0
  if word.size > exact_digits and meters.abs() == half { return round_digits(word) }
  rounded = below + Int(meters.abs() >= half)
  Height.of(if meters < 0.0 { -rounded } else { rounded })
}

fn round_digits(word: [u8]) -> Height? {
  number = try decimal.split(try word.utf8())
  kept = number.whole.size + number.exponent + 3
  var millimeters: Height = 0
  for at in 0..kept {
    millimeters = try Height.of(millimeters * 10 + digit_at(number, at))
  }

  rounded = millimeters + Int(digit_at(number, kept) >= 5)
  Height.of(if number.is_negative { -rounded } else { rounded })
}

// Counts from the first digit that's written, and skips the point. There are zeros on either side.
fn digit_at(number: Written, at: Int) -> Int {
  Int(number.whole.get(at) else number.fraction.get(at - number.whole.size) else '0') - Int('0')
}

pub fn text(millimeters: Int) -> Text {
  sign = if millimeters < 0 { "-" } else { "" }
  "{sign}{millimeters.abs() / 1000}.{(millimeters.abs() % 1000).zero_pad(3)}"
}

test parse {
  "12"                      => 12_000
  "-0.25"                   => -250
  "101.2349997"             => 101_235
  "512.0015"                => 512_002
  "-.0005"                  => -1
  "5e-5"                    => 0
  "1e3"                     => 1_000_000
  "1000000"                 => 1_000_000_000
  "-1000000.0004999999999"  => -1_000_000_000
  "-1000000.0005"           => none
  "1000000.001"             => none
  "1e300"                   => none
  "1e99999999999999999999"  => none
  "0e99999999999999999999"  => 0
  "9e-99999999999999999999" => 0
  "nan"                     => none
  "12m"                     => none
}

expect text(-5) == "-0.005"

test "a height reads back exactly" (height: Height) { expect parse(text(height)) == height }

type Nines = Int where 0 <= it <= 20

test "a height that's just short of a half is rounded toward zero, however many digits it has" (
  height: Height,
  nines: Nines,
) {
  expect parse("{text(height)}4{"9".repeat(nines)}") == height
}

test "every half from 512 m to 522 m goes away from zero" {
  for below in 512_000..522_000 {
    expect parse("{text(below)}5") == below + 1 and parse("{text(-below)}5") == -below - 1
  }
}
