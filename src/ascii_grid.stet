// Reads and writes Esri ASCII grids, which GIS programs exchange. A header of `name value` lines
// comes first, and then a number for each cell, row by row from the northwest corner.
import io
import ./layout { Side, max_side }
import ./meters
import ./failures { Refused }
import ./slope { Height }

// A coordinate on the map, of the southwest cell's outer corner or of its center.
pub data Origin { value: F64, is_center: Bool }

// Where the grid lies on the map. Only `cell_size` is used here, and the rest is kept for exports.
pub data Placement { x: Origin, y: Origin, cell_size: F64 }

pub data Header { columns: Side, rows: Side, placement: Placement }

pub fn Header.text(self) -> Text {
  Placement { x, y, cell_size } = @placement
  "ncols {@columns}\nnrows {@rows}\n{x.line("x")}{y.line("y")}cellsize {cell_size}\n"
}

fn Origin.line(self, axis: Str) -> Text {
  "{axis}ll{if @is_center { "center" } else { "corner" }} {@value}\n"
}

type Field = ncols | nrows | xllcorner | xllcenter | yllcorner | yllcenter | cellsize | nodata_value

// Reads a line at a time, so that the grid needn't fit in memory. A line needn't be a row.
type Words {
  input: io.Reader,
  line: List<u8> = [],
  line_number: Int = 0,
  start: Size = 0,
  end: Size = 0,
}

const blank = ascii_set(" \t\r")

// The word that `advance` last found, which is empty at the end of the input.
fn Words.current(self) -> [u8] { @line[@start..@end] }

fn Words.advance(edit self) {
  @start = @line.skip(@end, blank)
  while @start == @line.size {
    @line = @input.read_line() else break
    @line_number += 1
    @start = @line.skip(0, blank)
  }

  @end = @start + @line[@start..].find_in_or_end(blank)
}

fn Words.refusal(self, reason: Str) -> Refused { failures.at_line(@line_number, reason) }

// What marks a hole if the header has no NODATA_value, as Esri defines the format.
const default_no_data = -9999.0

// A grid doesn't give its units. Smaller cells than this are taken for fractions of a degree.
const min_cell_size = 0.01

// GIS programs often hold the cells in 32 bits and the marker in 64, so a hole needn't match the
// header in all its digits. `no_data` has the ones that it does match.
pub type Reader { pub readonly header: Header, words: Words, no_data: F32 }

// Reads as far as the end of the header.
pub fn Reader.new(take input: io.Reader) -> Reader {
  claim if succeeds { result.header.placement.cell_size >= min_cell_size }

  var words = Words { input }, fields = Map<Field, F64>()
  words.advance()
  while Field.from_name(words.current().utf8_lossy().lower_ascii()) is some(field) {
    if fields.has(field) { fail words.refusal("{field.name} is given twice") }
    words.advance()
    value = words.current().to_float() else words.current().to_inf_or_nan()
    fields[field] = value else fail words.refusal("{field.name} needs a number")
    words.advance()
  }

  cell_size = required(fields, :cellsize)
  if cell_size <= 0.0 { fail Refused { reason: "cellsize has to be above 0" } }
  if cell_size < min_cell_size {
    fail Refused {
      reason: "cellsize is under {min_cell_size}, so the grid may be in degrees, and has to be in meters",
    }
  }

  placement = Placement {
    x: origin(fields, :xllcorner, :xllcenter),
    y: origin(fields, :yllcorner, :yllcenter),
    cell_size,
  }

  header = Header { columns: side(fields, :ncols), rows: side(fields, :nrows), placement }
  Reader { header, words, no_data: F32(fields.get(:nodata_value) else default_no_data) }
}

fn required(fields: Map<Field, F64>, field: Field) -> F64 {
  value = fields.get(field) else fail Refused { reason: "the grid's header has no {field.name}" }
  if not value.is_finite() { fail Refused { reason: "{field.name} has to be finite" } }
  value
}

fn side(fields: Map<Field, F64>, field: Field) -> Side {
  value = required(fields, field)
  if value.to_int(1, max_side) is some(count) and F64(count) == value { return count }
  fail Refused { reason: "{field.name} has to be a whole number from 1 to {max_side}" }
}

fn origin(fields: Map<Field, F64>, corner: Field, center: Field) -> Origin {
  is_center = fields.has(center)
  if is_center and fields.has(corner) {
    fail Refused { reason: "the grid's header has both {corner.name} and {center.name}" }
  }

  Origin { value: required(fields, if is_center { center } else { corner }), is_center }
}

// Call this once for each row, and then `finish`.
pub fn Reader.read_row(edit self) -> List<Height> {
  var heights = List<Height>()
  for _ in 0..@header.columns {
    word = @words.current()
    if word.is_empty() { fail @words.refusal("the grid ends before its last cell") }
    value = word.to_float() else fail @words.refusal("expected {meters.expected}")
    if F32(value) == @no_data {
      fail @words.refusal("a cell is NODATA, but every cell needs a height")
    }

    height = meters.to_height(word, value)
    heights.push(height else fail @words.refusal("expected {meters.expected}"))
    @words.advance()
  }

  heights
}

pub fn Reader.finish(self) {
  if not @words.current().is_empty() {
    fail @words.refusal("the grid has more cells than its header says")
  }
}
