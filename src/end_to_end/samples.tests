// The surveys, edits and stores that the tests in this folder begin with.
import server/scenarios { write_file }
import ./harness { copy_store, output_of, saved, with_tool }

pub const header = "ncols 5\nnrows 4\nxllcorner 100\nyllcorner 200\ncellsize 10\n"

// Two valleys that run south, in columns 1 and 3.
pub const valleys = header + """
  19 16 19 17 19
  17 14 17 15 17
  15 12 15 13 15
  13 10 13 11 13

  """

// The store "s" has the valleys, in six tiles.
pub fn with_store(scene: fn()) {
  with_tool(() => {
    expect output_of("create s valleys.asc --tile 2") == ""
    scene()
  })
}

pub const three_culverts = "culvert west 1,3\nculvert east 3,3\nculvert head 1,1\n"

// Cuts through the ridge, so that the top of the eastern valley drains into the western one.
pub const breach = "set 2,2 12.5\nset 3,2 14.5\n"

// The store "s" has a culvert in each valley, as edit 1.
pub fn with_two_culverts(scene: fn()) {
  with_store(() => {
    _ = output_of("apply s", input: "culvert west 1,3\nculvert east 3,3")
    scene()
  })
}

pub const ditch = "ditch 3,2 11 2,2 10.5"

pub const ditch_report = """
  edit 2: 2 heights changed, 5 cells diverted, 2 culverts affected
  east at 3,3 drains 2 cells (0.0200 ha), was 8
  west at 1,3 drains 20 cells (0.2000 ha), was 12

  """

pub const river = "ncols 6\nnrows 1\nxllcorner 0\nyllcorner 0\ncellsize 1\n6 5 4 3 2 1\n"
pub const river_page_size = 30

// For a store "s" that has the river in tiles of 2.
pub fn replace_last_page(with_page: [u8]) {
  pages = saved("tiles")
  write_file("s/tiles", concat([pages[..pages.size - river_page_size], with_page]))
}

pub fn grid_text(rows: [Str]) -> Text {
  size = "ncols {rows[0].words().count()}\nnrows {rows.size}"
  "{size}\nxllcorner 100\nyllcorner 200\ncellsize 10\n{rows.join("\n")}\n"
}

// The store "site" has a pit and a level ditch in its western valley, and a dam in its eastern one.
pub fn with_site(scene: fn()) {
  survey_text = grid_text([
    "20 19 20 21 20 19 20",
    "19 13.9 19 20 19 16 19",
    "18 13.7 18 19 18 12 18",
    "17 14 17 18 17 14.5 17",
    "16 12 16 17 16 11.5 16",
    "15 12 15 16 15 11 15",
    "14 10 14 15 14 9 14",
  ])

  with_tool(() => {
    expect output_of("create site --tile 2", input: survey_text) == ""
    expect output_of("apply site", input: "culvert west 1,5\nculvert east 5,5\n") == """
      edit 1: 0 heights changed, 0 cells diverted, 2 culverts affected
      east at 5,5 drains 9 cells (0.0900 ha), new
      west at 1,5 drains 1 cell (0.0100 ha), new

      """

    scene()
  })
}

// Between them, these print all that a fill changes in "site".
pub const site_state: List<Text> = [
  "export site heights",
  "export site areas",
  "last site",
  "sinks site",
]

// Makes the store "a", copies it to "b", and tries another design in each.
pub fn try_two_designs() {
  _ = output_of("create a valleys.asc")
  _ = output_of("apply a", input: "culvert west 1,3\nculvert east 3,3\n")
  copy_store(from: "a", to: "b")
  _ = output_of("apply a", input: "ditch 3,2 11 2,2 10.5")
  _ = output_of("apply b", input: "set 0,0 30")
}
