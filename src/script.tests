fn refusal_of(text: Str) -> Text {
  _ = parse(text) catch e { return e.reason }
  "accepted"
}

test "comments, blank lines and a byte-order mark are skipped" {
  point = Point { cell: Cell { column: 3, row: 4 }, height: -1500 }
  expect parse("\u{feff}# spur road\r\n\r\n  set\t3,4 -1.5 # sump\r\n")
    == [Line { number: 3, step: :set(point) }]
}

test "a # inside a name doesn't begin a comment" {
  expect parse("remove spur#3") == [Line { number: 1, step: :remove("spur#3") }]
}

test refusal_of {
  ""                      => "accepted"
  "\nset 1,2"             => "line 2: expected set CELL HEIGHT"
  "set 1 2"               => "line 1: expected a cell as COLUMN,ROW, but got 1"
  "set 1,2 high"          => "line 1: expected a height in meters, from -1000000 to 1000000, but got high"
  "dig 1,2 3"             => "line 1: a step begins with set, ditch, bank, culvert or remove"
  "culvert 1,2"           => "line 1: expected culvert NAME CELL"
  "culvert \u{1b}[2J 1,2" => "line 1: a culvert's name can't have control characters"
  "remove a b"            => "line 1: expected remove NAME"
  "ditch 1,2 3"           => "line 1: expected two or more points, each as CELL HEIGHT"
  "bank 1,2 3 4,5 6 7,8"  => "line 1: expected two or more points, each as CELL HEIGHT"
}

expect parse([0xff]) fails Refused { reason: "the edit isn't UTF-8 text" }

test "a comment doesn't hide the steps after it when lines end in CR" {
  expect parse("remove a # washed out\rremove b\r").map(line => line.step)
    == [Step.remove("a"), Step.remove("b")]
}

table Ending | text: Str {
  lf         | "\n"
  cr_lf      | "\r\n"
  cr         | "\r"
}

test "each step is read with its line's number, whatever ends the lines" (
  lines: List<(Bool, Bool, Ending)>,
) {
  var text = "", expected = List<Line>()
  for index, (has_step, has_comment, ending) in lines {
    if has_step {
      expected.push(Line { number: index + 1, step: :remove("c{index}") })
    }

    text += if has_step { "remove c{index} " } else { " " }
    text += if has_comment { "# remove x{ending.text}" } else { "{ending.text}" }
  }

  expect parse(text) == expected
}
