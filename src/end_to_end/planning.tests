// A planner's whole job, from a survey to the culverts' total.
import server/scenarios { run_command, write_file }
import ./harness { failure, output_of, with_tool }

const survey = "NCOLS 5\r\nNROWS 4\r\nXLLCENTER 105\r\nYLLCENTER 205\r\nCELLSIZE 10\r\n"
  + "NODATA_VALUE -32768\r\n"
  + "19 16 19 17 19\r\n17 14 17 15 17\r\n15 12 15 13 15\r\n13 10 13 11 13\r\n"

const road = """
  # the spur road
  culvert west 1,3
  culvert east 3,3
  culvert ford 1,2  # above west
  culvert old 4,0

  bank 2,2 16 4,2 16

  """

test "a road is laid out, changed and read back" with scenarios {
  with_tool(() => {
    write_file("survey.asc", survey)
    write_file("road.txt", road)
    expect output_of("create site survey.asc --tile 3") == ""
    expect output_of("apply site road.txt") == """
      edit 1: 3 heights changed, 2 cells diverted, 4 culverts affected
      east at 3,3 drains 4 cells (0.0400 ha), new
      ford at 1,2 drains 7 cells (0.0700 ha), new
      old at 4,0 drains 1 cell (0.0100 ha), new
      west at 1,3 drains 12 cells (0.1200 ha), new

      """

    steps = "remove old\nculvert east 3,1\nditch 3,1 14.8 1,1 13.6\n"
    summary = """
      edit 2: 3 heights changed, 2 cells diverted, 4 culverts affected
      east at 3,1 drains 4 cells (0.0400 ha), was 4 at 3,3
      ford at 1,2 drains 11 cells (0.1100 ha), was 7
      old is removed
      west at 1,3 drains 16 cells (0.1600 ha), was 12

      """

    expect output_of("apply site", input: steps) == summary
    expect run_command("apply site", input: "set 1,1 5\nremove old\n")
      == failure(1, "line 2: there's no culvert named old")
    expect output_of("last site") == summary
    expect output_of("cell site 2,1")
      == "2,1: 14.200 m, runs southwest, drains 6 cells (0.0600 ha)\n"
    expect output_of("export site directions") == """
      ncols 5
      nrows 4
      xllcenter 105
      yllcenter 205
      cellsize 10
      2 4 4 4 8
      2 4 8 16 16
      2 4 8 4 8
      1 0 16 0 16

      """

    expect output_of("culverts site --total") == """
      east at 3,1 drains 4 cells (0.0400 ha)
      ford at 1,2 drains 11 cells (0.1100 ha)
      west at 1,3 drains 16 cells (0.1600 ha)
      through culverts: 16 cells (0.1600 ha)
      elsewhere: 4 cells (0.0400 ha)

      """
  })
}
