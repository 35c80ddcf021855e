// Reads the text of an edit, which has one step on each line.
import ./failures { Refused }
import ./layout { Cell }
import ./meters
import ./slope { Height }

pub data Point { cell: Cell, height: Height }

pub type Step = set(Point)

pub data Line { number: Int, step: Step }

// Blank lines are skipped, and so is everything from a # to the end of its line.
pub fn parse(input: [u8]) -> List<Line> {
  text = input.utf8() else fail Refused { reason: "the edit isn't UTF-8 text" }
  var lines = List<Line>()
  for index, line in text.trim_prefix("\u{feff}").lines() {
    words = line.cut('#').0.words().list()
    if words.is_empty() { continue }
    step = parse_step(words) catch e { fail failures.at_line(index + 1, e.reason) }
    lines.push(Line { number: index + 1, step })
  }

  lines
}

fn parse_step(words: [Str]) -> Step {
  match words {
    ["set", cell, height] => :set(parse_point(cell, height))
    ["set", ..] => fail Refused { reason: "expected set CELL HEIGHT" }
    else => fail Refused { reason: "a step begins with set" }
  }
}

fn parse_cell(word: Str) -> Cell {
  Cell.read(word) else fail Refused { reason: "expected a cell as COLUMN,ROW, but got {word}" }
}

fn parse_point(cell: Str, height: Str) -> Point {
  Point {
    cell: parse_cell(cell),
    height: meters.parse(height)
      else fail Refused { reason: "expected {meters.expected}, but got {height}" },
  }
}
