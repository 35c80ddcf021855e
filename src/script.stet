// Reads the text of an edit, which has one step on each line.
import ./earthwork { Point }
import ./failures { Refused }
import ./layout { Cell }
import ./meters

pub type Step =
  | set(Point)
  | build(earthwork.Kind, route: List<Point>)
  | place(name: Text, Cell)
  | remove(name: Text)

pub data Line { number: Int, step: Step }

// Blank lines are skipped, and so is a comment, from a word that begins with # to the end of its
// line. A line ends in LF, CR LF or CR.
pub fn parse(input: [u8]) -> List<Line> {
  text = input.utf8() else fail Refused { reason: "the edit isn't UTF-8 text" }
  var lines = List<Line>()
  for index, line in text.replace("\r\n", "\n").replace("\r", "\n").lines() {
    var words = line.words().list()
    if words.find_where(word => word.starts_with("#")) is some(comment) { words.truncate(comment) }
    if words.is_empty() { continue }
    step = parse_step(words) catch e { fail failures.at_line(index + 1, e.reason) }
    lines.push(Line { number: index + 1, step })
  }

  lines
}

fn parse_step(words: [Str]) -> Step {
  match words {
    ["set", cell, height] => :set(parse_point(cell, height))
    ["set", ..] => fail Refused { reason: "expected set CELL HEIGHT" }
    ["ditch", ..] => :build(:ditch, parse_route(words[1..]))
    ["bank", ..] => :build(:bank, parse_route(words[1..]))
    ["culvert", name, cell] => :place(parse_name(name), parse_cell(cell))
    ["culvert", ..] => fail Refused { reason: "expected culvert NAME CELL" }
    ["remove", name] => :remove(parse_name(name))
    ["remove", ..] => fail Refused { reason: "expected remove NAME" }
    else => fail Refused { reason: "a step begins with set, ditch, bank, culvert or remove" }
  }
}

fn parse_name(word: Str) -> Text {
  if word.chars.any(char => char.is_unsafe_to_print()) {
    fail Refused { reason: "a culvert's name can't have control characters" }
  }

  word
}

fn parse_route(words: [Str]) -> List<Point> {
  if words.size < 4 or words.size % 2 != 0 {
    fail Refused { reason: "expected two or more points, each as CELL HEIGHT" }
  }

  List.filled_by(words.size / 2, index => parse_point(words[2 * index], words[2 * index + 1]))
}

fn parse_cell(word: Str) -> Cell {
  Cell.read(word) else fail Refused { reason: "expected a cell as COLUMN,ROW, but got {word}" }
}

fn parse_point(cell: Str, height: Str) -> Point {
  Point {
    cell: parse_cell(cell),
    height: meters.parse(height)
      else fail Refused { reason: "expected {meters.expected}, but got {height}" },
  }
}
