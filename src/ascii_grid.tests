import system { FakeDisk }

with Fs, Disk, FileInfo, FileControl = FakeDisk.new()

const placed = "xllcorner 0\nyllcorner 0\ncellsize 1\n"
const two_by_two = "ncols 2\nnrows 2\n" + placed

fn read_grid(text: Str) -> (Header, List<List<Height>>) {
  io.save("grid", text)
  var reader = Reader(io.reader("grid"))
  header = reader.header
  rows = List.filled_by(header.rows, _ => reader.read_row())
  reader.finish()
  (header, rows)
}

fn refusal_of(text: Str) -> Text {
  _ = read_grid(text) catch Refused(refused) { return refused.reason }
  "accepted"
}

test "a grid may have capitals, CR LF, blank lines and rows that wrap" {
  (header, rows) = read_grid(
    "NROWS 2\r\nNCOLS\t3\r\nXLLCENTER 500000.5\r\nyllcorner -7\r\ncellsize 0.5\r\n"
      + "NODATA_value nan\r\n\r\n 1 2.5\r\n-3 4 5 6"
  )

  expect rows == [[1000, 2500, -3000], [4000, 5000, 6000]]
  expect header.text() == "ncols 3\nnrows 2\nxllcenter 500000.5\nyllcorner -7\ncellsize 0.5\n"
}

test refusal_of {
  two_by_two + "1 2\n3 4\n"       => "accepted"
  two_by_two + "1 2\n3\n"         => "line 7: the grid ends before its last cell"
  two_by_two + "1 2\n3 4\n5\n"    => "line 8: the grid has more cells than its header says"
  two_by_two + "1 x\n3 4\n"       => "line 6: expected a height in meters, from -1000000 to 1000000"
  two_by_two + "1 2\n3 1e7\n"     => "line 7: expected a height in meters, from -1000000 to 1000000"
  two_by_two + "nodata_value -9999\n1 -9999.0\n" => "line 7: a cell is NODATA, but every cell needs a height"
  two_by_two + "ncols 2\n"        => "line 6: ncols is given twice"
  two_by_two + "xllcenter 2\n"    => "the grid's header has both xllcorner and xllcenter"
  "ncols 2.5\nnrows 1\n" + placed => "ncols has to be a whole number from 1 to 16777216"
  "ncols 1\nnrows 0\n" + placed   => "nrows has to be a whole number from 1 to 16777216"
  "ncols many\n"                  => "line 1: ncols needs a number"
  "cellsize 0\n"                  => "cellsize has to be above 0"
  "cellsize nan\n"                => "cellsize has to be finite"
  ""                              => "the grid's header has no cellsize"
}

const hole = "a cell is NODATA, but every cell needs a height"

test "-9999 is a hole in a grid whose header names no NODATA value" {
  expect refusal_of(two_by_two + "1 -9999\n3 4\n") == "line 6: {hole}"
}

test "a hole is found when its cell was saved as a 32-bit float" {
  expect refusal_of(two_by_two + "NODATA_value -9999.9\n1 -9999.900390625\n3 4\n")
    == "line 7: {hole}"
}

type Corner = Int where 0 <= it < 4

// `marker` is in millimeters, and is none if the header leaves it out.
test "a cell is a hole just if it has the grid's marker, however that's written" (
  marker: Height?,
  corner: Corner,
) {
  header = two_by_two + if marker is some(named) { "NODATA_value {named}e-3\n" } else { "\n" }
  value = F64(marker else -9_999_000) / 1000.0
  narrowed = F64(F32(value))
  var cells = List.filled(4, "{if value > 0.0 { value - 0.25 } else { value + 0.25 }}")
  expect refusal_of(header + cells.join(" ")) == "accepted"

  cells[corner] = each("{value}", value.to_fixed(6), "{narrowed}", narrowed.to_fixed(12))
  expect refusal_of(header + cells.join(" ")) == "line 7: {hole}"
}

test "-9999 is a height in a grid that names another marker" {
  (_, rows) = read_grid(two_by_two + "NODATA_value -32768\n1 -9999\n3 4\n")
  expect rows == [[1000, -9_999_000], [3000, 4000]]
}

type Digits = Int where 1 <= it <= 9_999
type Places = Int where 0 <= it <= 12

test "a cell's size is accepted just if it's a centimeter or more, however that's written" (
  digits: Digits,
  places: Places,
) {
  size = each("{digits}e-{places}", (F64(digits) / F64(10.pow(places))).to_fixed(places))
  refusal = refusal_of(two_by_two.replace("cellsize 1", "cellsize {size}") + "1 2\n3 4\n")
  if digits * 100 >= 10.pow(places) {
    expect refusal == "accepted"
  } else {
    expect refusal.contains("may be in degrees") and refusal.contains("has to be in meters")
  }
}
