// How a height is rounded to a millimeter, in a grid, a step and a fill's depth.
import io
import system { FakeDisk }
import server/scenarios
import /src/ascii_grid
import /src/failures { Refused }
import /src/main { depth_in_argument }
import /src/script
import ./harness { output_of, with_tool }
import ./samples { grid_text }

test "half a millimeter goes away from zero, in a grid, a depth and a step" with scenarios {
  with_tool(() => {
    survey_text = grid_text([
      "512.0065 512.0115 512.0165 512.0215",
      "512.0015 511.5 512.001 511",
      "513 513 513 513",
    ])

    expect output_of("create site", input: survey_text) == ""
    expect output_of("export site heights") == grid_text([
      "512.007 512.012 512.017 512.022",
      "512.002 511.500 512.001 511.000",
      "513.000 513.000 513.000 513.000",
    ])

    expect output_of("fill site 0.5005")
      == "edit 1: 1 height changed, 4 cells diverted, 0 culverts affected\n"

    steps = """
      set 0,0 0.5005
      set 1,0 -0.5005
      set 2,0 5.005e-1
      set 3,0 1.00049999999999999999
      ditch 0,2 16.0005 3,2 16.0035
      """

    expect output_of("apply site", input: steps)
      == "edit 2: 8 heights changed, 12 cells diverted, 0 culverts affected\n"
    expect output_of("export site heights") == grid_text([
      "0.501 -0.501 0.501 1.000",
      "512.002 512.002 512.001 511.000",
      "16.001 16.002 16.003 16.004",
    ])
  })
}

// What may follow a whole number of millimeters, and how many more it then rounds to.
table Remainder | digits: Str                  | adds: Int {
  nothing       | ""                           | 0
  little        | "00000000000000000000000001" | 0
  nearly_half   | "49999999999999999999999999" | 0
  half          | "5"                          | 1
  padded_half   | "50000000000000000000000000" | 1
  over_half     | "50000000000000000000000001" | 1
  nearly_one    | "99999999999999999999999999" | 1
}

type UpTo40 = Int where 0 <= it <= 40
type Millimeters = Int where 0 <= it <= 1_000_000_000

// The digits get `zeros` in front, as the exponent does, and the last `places` follow the point.
data Notation { zeros: UpTo40, places: UpTo40, has_plus: Bool, is_capital: Bool, is_terse: Bool }

fn Notation.sign(self, is_negative: Bool) -> Str {
  if is_negative { "-" } else if @has_plus { "+" } else { "" }
}

fn Notation.write(self, is_negative: Bool, millimeters: Int, rest: Remainder) -> Text {
  padding = "0".repeat(@zeros)
  digits = "{padding}{millimeters}{rest.digits}".pad_start(@places, '0')
  point = if @places == 0 and @is_terse { "" } else { "." }
  number =
    "{@sign(is_negative)}{digits[..digits.size - @places]}{point}{digits.last_bytes(@places)}"
  exponent = @places - 3 - rest.digits.size
  if exponent == 0 and @is_terse { return number }
  "{number}{if @is_capital { "E" } else { "e" }}{@sign(exponent < 0)}{padding}{exponent.abs()}"
}

// The marker for a hole is out of every height's way.
fn height_in_grid(word: Str) -> Int? {
  io.save("grid", "ncols 1 nrows 1 xllcorner 0 yllcorner 0 cellsize 1 nodata_value nan {word}")
  var reader = ascii_grid.Reader(io.reader("grid"))
  (reader.read_row() catch Refused(_) { return none })[0]
}

fn height_in_step(word: Str) -> Int? {
  lines = script.parse("set 0,0 {word}") catch _ { return none }
  :set(point) = lines[0].step else panic("that's another step")
  point.height
}

test "a height is rounded by its written value, wherever and however it's written" (
  is_negative: Bool,
  millimeters: Millimeters,
  notation: Notation,
) with Fs, Disk, FileInfo, FileControl = FakeDisk.new() {
  for rest in Remainder.all {
    word = notation.write(is_negative, millimeters, rest)
    size = millimeters + rest.adds
    height: Int? = if size > 1_000_000_000 { none } else if is_negative { -size } else { size }
    expect height_in_grid(word) == height and height_in_step(word) == height

    is_below_zero = is_negative and (millimeters, rest) != (0, :nothing)
    expect depth_in_argument(word) == if is_below_zero { none } else { height }
  }
}
