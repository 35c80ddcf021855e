# drainage

`drainage` tells a forest road planner how much land drains through each culvert, and how that changes
with every ditch or embankment. You give it a survey of the ground and mark your culverts. Then you
describe an earthwork, and it lists the culverts that gain or lose land. It works out only what the
earthwork changes, so you can try one design after another on a large survey.

## Try it
Build the program, and make a *store*, which is the folder that holds your ground and culverts. The
sample survey has 5 by 4 cells of 10 m, with two valleys that run south.

    stet build -o tmp/drainage
    PATH="$PWD/tmp:$PATH"
    drainage create tmp/site examples/valleys.asc

Place a culvert at the foot of each valley. A cell is given as `COLUMN,ROW`, from `0,0` in the northwest.

    $ printf 'culvert west 1,3\nculvert east 3,3\n' | drainage apply tmp/site
    edit 1: 0 heights changed, 0 cells diverted, 2 culverts affected
    east at 3,3 drains 8 cells (0.0800 ha), new
    west at 1,3 drains 12 cells (0.1200 ha), new

Dig a ditch through the ridge, from a height of 11 m at cell 3,2 down to 10.5 m at cell 2,2.

    $ echo 'ditch 3,2 11 2,2 10.5' | drainage apply tmp/site
    edit 2: 2 heights changed, 5 cells diverted, 2 culverts affected
    east at 3,3 drains 2 cells (0.0200 ha), was 8
    west at 1,3 drains 20 cells (0.2000 ha), was 12

The ditch leads the eastern valley into the western one, so the west culvert now takes all 20 cells.
Those include the 2 that pass through the east culvert first. `--total` counts such land only once.

    $ drainage culverts tmp/site --total
    east at 3,3 drains 2 cells (0.0200 ha)
    west at 1,3 drains 20 cells (0.2000 ha)
    through culverts: 20 cells (0.2000 ha)
    elsewhere: 0 cells (0.0000 ha)

There's no undo, so copy the store's folder before you try a design that you may not keep.

## Commands
Each cell's water runs to the steepest of its eight neighbors that are lower. A cell with none is a
*sink*. A cell's *total* counts the cell itself and all those that drain through it.

| Command | What it does |
|-|-|
| `create STORE [GRID] [--tile N]` | Makes a store from an Esri ASCII grid in meters. It's kept in tiles of N by N cells (64 by default) |
| `apply STORE [STEPS]` | Commits the steps as one edit, and lists the affected culverts |
| `fill STORE DEPTH` | Fills the sinks that are at most DEPTH meters deep, as one edit |
| `last STORE` | Prints the last edit's report again |
| `culverts STORE [--total]` | Lists every culvert, and the land that it drains. `--total` adds the land that drains through any of them, and the rest of the survey |
| `sinks STORE [--min N]` | Lists the sinks that drain at least N cells (1 by default), with their depths. The largest comes first, and ties go by row and then by column |
| `cell STORE CELL` | Shows one cell |
| `export STORE LAYER` | Prints `heights`, `directions` or `areas` (the totals) as an Esri ASCII grid. Directions are 1 for east, doubling clockwise to 128, and 0 for a sink |
| `check STORE` | Checks every checksum, direction and total |

Without GRID or STEPS, standard input is read. An edit has one step on each line, and `#` begins a
comment.

| Step | What it does |
|-|-|
| `set CELL HEIGHT` | Gives a cell that height |
| `ditch CELL HEIGHT CELL HEIGHT …` | Digs down to an even grade, from each point to the next |
| `bank CELL HEIGHT CELL HEIGHT …` | Builds up to such a grade |
| `culvert NAME CELL` | Places a culvert, or moves it. Several may share a cell |
| `remove NAME` | Removes a culvert |

A culvert only marks a cell, and moves no water. To model a pipe under a bank, dig a ditch through it.

The exit code is 1 if the request was refused, 2 for a wrong command line, 3 for a damaged store and 4
if a file couldn't be read or written. After any of those, no edit was committed. After 5 or a crash,
`last` tells you whether it was. You can also send the same edit again, which changes nothing more,
though it's refused if a culvert that it removes is already gone.

## Sinks and fills
A survey's small pits swallow water that should reach a culvert. `sinks` finds them, and `fill` clears
them. A sink's *depth* is how far its water would rise before it could get to a lower cell or the
grid's edge. That's the lowest high point of any such route, counting both ends, less the sink's own
height. So on level ground it may be 0. A sink on the edge has no depth.

A sink that's deeper than DEPTH is a *pond*. A fill leaves ponds and the edge as they are, and raises
the rest by the fewest millimeters that give every other cell a lower neighbor. Culverts make no
difference to it.

## Keeping a store
A store's `tiles` file has a *page* for each tile, and its `catalog` has the culverts and each page's
checksum. An edit is committed once it's saved in a `log`, and a *checkpoint* then copies it into place.
A *stamp* on `tiles` ties it to its catalog. To back up or restore a store, copy or replace the whole
folder while no edit is running. Make a real copy, since an edit refuses a `tiles` that has hard links.

Commands that only read can share a store. An edit waits for those that came before it, and later ones
wait for the edit. An `export` keeps the store until its output has been read. Other readers may go
ahead of a waiting edit until then, so a script can run them while it reads the export.

## Limits
**Input**
- A grid doesn't give its units. `create` refuses a `cellsize` under 0.01, which may be in degrees. It
  can't tell feet or coarser degrees from meters, so convert those first, or the hectares will be wrong.
- Piped steps that end early are committed, even if they end at a line break. Input needs no final line
  break either, so `set 3,1 105.3` can be cut to `set 3,1 10`, and so can a grid's last height.
- Names that look alike can be two culverts, as with a zero-width space or the two forms of `café`.
- A comment runs on past U+2028, NEL, a form feed or a vertical tab, and hides any step after one.
- Filled ground climbs 1 mm a cell from its outlet, so a wide flat may rise by more than DEPTH. A fill
  may also leave a cell on the edge as a sink. It's refused if a height would pass 1,000,000 m.

**Damage and sharing**
- A damaged stamp shuts the whole store, even to `export`.
- A page is checked only when it's read, and `last` and plain `culverts` read none. Use `check` to
  test a backup.
- A page is *stale* if it has gone back to an earlier copy. About one damaged or stale page in four
  billion goes unnoticed. If the catalog and the stamp go back along with the pages that a command
  reads, that looks like a restored backup, and isn't reported.
- Until its next edit, a store from an earlier version of this program may answer from another store's
  catalog, or from a stale page. NOTES.md says when.
- A hard link that's made while an edit is being written isn't noticed.
- Waiting has no time limit. A script that edits a store while it's reading an export of it waits forever.
- On NFS or SMB, the lock may not keep out another machine. That's untried.

**Time and memory**

A store takes 13 bytes a cell on disk, and 8 a tile. An edit needs up to about 55 bytes of memory for
each cell of the tiles that it touches, but a `set` for every cell takes about 170 bytes a cell. Keep
the usual tiles if you can. Tiles of 1 made fills three to five times slower, and tiles of 1024 made
`create` 3 to 16 times slower.

| Job | Cells | Time | Memory |
|-|-|-|-|
| `create` | 100 million | 11 s | 114 MB |
| A ditch of 700 cells | 100 million | 0.01 s | |
| A million new heights | 100 million | 1.4 s | |
| `culverts --total`, with 100 culverts | 100 million | 0.2 s | |
| The same, with every cell on a culvert's course | 100 million | 5 s | 0.2 GB |
| `sinks`, on a noisy hillside | 100 million | 16 s | 3.2 GB |
| `fill` to 0.3 m, on that hillside | 100 million | 49 s | 5.4 GB |
| `fill` to 0.3 m, on a noisy level plain | 16 million | 28 s | 1.9 GB |
| `export` | 16 million | | 14 MB, or 134 MB if it goes ahead of an edit |

## What's proved
The compiler proves these for every survey and every size of tile. A store is *right* if each cell has
the direction and the total that its heights call for, and each culvert has its cell's total.
src/rules.stet, src/routes.stet and src/fill_rules.stet give the exact terms.

- Water takes the steepest lower neighbor, and the first clockwise from north wins a tie. It never runs
  uphill, along the level or off the grid.
- A new store is right, and if a store was right, then so is what an edit or a fill commits. The totals
  at its sinks add up to the number of cells. A store that passes `check` is right in every cell.
- An edit lists each culvert that differs and no other, once each and in order of name. If the store
  was right, the totals from before and after are the true ones.
- A ditch or a bank runs from end to end with no gap, not even at a corner.
- In a right store, `--total` counts each cell once, by whether its water passes through a culvert. Its
  list and its figures come from one opening of the store, and it writes no file.
- Each sink's depth is measured as "Sinks and fills" says. In a right store, a fill commits just the
  heights that it describes. The only sinks left away from the edge are then the ponds, and a second
  fill to that depth raises nothing. A fill is refused as too high only if it has to be.
- No page is overwritten, and no edit is reported as committed, until the whole edit is in the log. The
  log stays until its pages and catalog are saved, and no command ignores one that a crash left.
  On a model of the file (src/replay.stet), recovery gives the same pages however often it's cut short.
- A catalog, a log or a right page reads back as it was written, and none is accepted with a bad
  checksum. If the catalog lists a page's checksum, no page with another is accepted.
- `create` begins no store whose `cellsize` is under 0.01.

The proofs can't see the disk, so they suppose that each tile which is read is the one that was last
written. That's checked on every read, except in the earliest stores. Each command is proved by itself,
and not over a store's life. The proofs don't say that a command finishes, never panics or accepts a
good request. They share the table of directions, the step to a neighbor and the test for the edge with
the code.

## What's only tested
- Tests show that the heights and culverts are the ones that you asked for, from reading and rounding
  your input to laying out a course and its grade. They cover all that's printed, the counts in a
  report, which sinks are listed and beside which depth, noticing that an edit changes nothing, and the
  part of `check` that looks at culverts.
- Simulated kills, power cuts and disk faults show that an edit happens once or not at all, that
  `create` leaves a whole store or none, and that a crash isn't taken for damage. Edits are also tried
  with real kills. The disk is assumed to honor a sync, and not to harm the bytes beside a torn write.
- Tests with overlapping commands show that each gets its turn, and that a long list which is read
  slowly holds up no edit. That the folder is still at its path is checked when the turn comes.
- Random mixes of files show that stale pages, another store's files and hard links are refused. Tests
  also cover lost files, and stores from earlier versions. That `--total` is no more than the survey,
  even in a store that isn't right, is checked on every call.
- Directions, totals, depths and fills are compared with a plain model on random ground too. Scripts in
  test/ run the built program on up to 16 million cells.

## Working on it
`stet prove` runs the proofs, and `stet test --scripts` runs the tests. The tests of whole commands are
in src/end_to_end, with a file for each subject. NOTES.md has the rules that must always hold, and the
finer points that this page leaves out.
