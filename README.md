# drainage

A tiled terrain store that knows how much land drains through each culvert, and keeps that current
as the ground changes. Each cell has a height, a downhill direction and a total, which counts the
cell and all that drain through it. An edit subtracts the diverted flow along its old course and adds
it along the new one, a tile at a time, and commits through a redo log.

## Try it

    stet build -o tmp/drainage
    PATH="$PWD/tmp:$PATH"
    drainage create tmp/site examples/valleys.asc
    printf 'culvert west 1,3\nculvert east 3,3\n' | drainage apply tmp/site
    echo 'ditch 3,2 11 2,2 10.5' | drainage apply tmp/site

The ditch leads the eastern valley into the western one:

    edit 2: 2 heights changed, 5 cells diverted, 2 culverts affected
    east at 3,3 drains 2 cells (0.0200 ha), was 8
    west at 1,3 drains 20 cells (0.2000 ha), was 12

Now dig a shallow pit that swallows the western stream, find it, and fill it:

    $ echo 'set 1,1 10.3' | drainage apply tmp/site
    edit 3: 1 height changed, 3 cells diverted, 1 culvert affected
    west at 1,3 drains 14 cells (0.1400 ha), was 20
    $ drainage sinks tmp/site
    1,3: 10.000 m, on the edge, drains 14 cells (0.1400 ha)
    1,1: 10.300 m, 0.200 m deep, drains 6 cells (0.0600 ha)
    $ drainage fill tmp/site 0.25
    edit 4: 1 height changed, 2 cells diverted, 1 culvert affected
    west at 1,3 drains 20 cells (0.2000 ha), was 14

| Command | What it does |
|-|-|
| `create STORE [GRID] [--tile N]` | Makes a store from an Esri ASCII grid in meters, with tiles of N by N cells (64 by default) |
| `apply STORE [STEPS]` | Commits the steps as one edit, and lists the affected culverts |
| `fill STORE DEPTH` | Fills the sinks that are at most DEPTH meters deep, as one edit |
| `last STORE` | Prints the last edit's report again |
| `culverts STORE [--total]` | Lists every culvert, and the land that it drains. `--total` adds the land that drains through any of them, and the rest of the survey |
| `sinks STORE [--min N]` | Lists the sinks that drain at least N cells (1 by default), with their depths. The largest comes first, and ties go by row and then by column |
| `cell STORE CELL` | Shows one cell |
| `export STORE LAYER` | Prints `heights`, `directions` or `areas` as an Esri ASCII grid. Directions are 1 for east, doubling clockwise to 128, and 0 for a sink |
| `check STORE` | Checks every checksum, direction and total |

A grid doesn't give its units. `create` refuses a `cellsize` under 0.01, since that grid may be in
degrees. Feet can't be told from meters, and nor can cells of 0.01 degrees or more, so convert such a
grid first, or its hectares will be wrong.

Without GRID or STEPS, standard input is read. A CELL is `COLUMN,ROW`, from `0,0` in the northwest. An
edit has one step on each line, and `#` begins a comment.

| Step | What it does |
|-|-|
| `set CELL HEIGHT` | Gives a cell that height |
| `ditch CELL HEIGHT CELL HEIGHT …` | Digs down to an even grade, from each point to the next |
| `bank CELL HEIGHT CELL HEIGHT …` | Fills up to such a grade |
| `culvert NAME CELL` | Places a culvert, or moves it |
| `remove NAME` | Removes a culvert |

The exit code is 1 if the request was refused, 2 for a wrong command line, 3 for a damaged store and 4
if a file couldn't be read or written. After any of those, `apply` or `fill` has committed nothing.
After 5 or a crash it may have. Until another edit is committed, `last` tells, and sending the same
edit again changes nothing more, though it's refused if a culvert that it removes is already gone.

## Taking turns
Readers share a store, and an edit has it alone. An edit waits for the readers that came before it,
and later ones wait for the edit. There's no time limit.

An `export` keeps the store until it has been read to the end. The script that's reading it may run
other readers on that store, so they go ahead of a waiting edit until the export ends. An `export` that
goes ahead in this way holds its whole output in memory, and lets go of the store before it prints.

On 16 million cells, an edit waited under a second among three loops of `check` or `export`, and 3 s
among twelve loops of mixed readers. An export of the heights that went ahead took 134 MB, where it
usually takes 14.

## The culverts' total
`culverts --total` counts each cell once, however many culverts its water passes through. So the total
is less than the sum of the list if two culverts share a cell, or one is below another, as here:

    $ echo 'culvert head 1,1' | drainage apply tmp/site > /dev/null
    $ drainage culverts tmp/site --total
    east at 3,3 drains 2 cells (0.0200 ha)
    head at 1,1 drains 5 cells (0.0500 ha)
    west at 1,3 drains 20 cells (0.2000 ha)
    through culverts: 20 cells (0.2000 ha)
    elsewhere: 0 cells (0.0000 ha)

It reads just the tiles on the culverts' courses, except in an older store (see NOTES.md), and keeps
about 2 bytes for each of their cells. On 100 million cells, 100 culverts took 0.2 s. With every cell
on some culvert's course, it took 5 s and 0.2 GB. With tiles of 1, 16 million such cells took 16 s and
1.5 GB.

## Sinks and fills
Take every route from a sink, through any of the eight neighbors, that ends at a lower cell or on the
grid's edge. The sink's *depth* is the lowest high point of those routes, counting both ends, less its
own height. So on level ground it may be 0. A sink on the edge has no depth.

`fill` rounds DEPTH to a millimeter, and a sink that's deeper than that before the fill is a *pond*.
Ponds and the edge keep their heights. Every other cell ends up with a lower neighbor, and is raised
by the fewest millimeters that make this so for all of them together. Culverts make no difference. The
fill is refused if a height would pass 1,000,000 m.
- A filled pit, a level ditch or a flat climbs 1 mm a cell away from its outlet, so a wide one may
  rise by more than DEPTH.
- A cell on the edge may become a sink, if the ground that it drained into is raised.

Both commands hold all the heights in memory. These surveys have 5 cm of noise, a level lake of a
million cells and the usual tiles, and were filled to 0.3 m:

| Survey | `sinks` | `fill` | Cells raised |
|-|-|-|-|
| Hillside, 16 million cells | 2.5 s, 0.5 GB | 7 s, 0.9 GB | 9% |
| Level plain, 16 million cells | 6 s, 0.5 GB | 28 s, 1.9 GB | 98% |
| Hillside, 100 million cells | 16 s, 3.2 GB | 49 s, 5.4 GB | 9% |

Ground that's all deep pits is slow to fill too: 16 million random heights took 30 s. Tiles of 16 to
1024 made little difference. With tiles of 1, filling the smaller hillside took 33 s and 2.7 GB, and
the plain took 90 s and 5.5 GB.

## The files
A store is a folder. `tiles` has a page for each tile, and `catalog` has the grid's shape, the
culverts and each page's checksum. An edit saves its new pages and catalog in `log`, which commits
it. A *checkpoint* then copies them into place and removes the log. Since the log holds results and not
amounts, replaying it twice is harmless. `tiles` is stamped with its catalog's fingerprint, so a mix of
two copies' files is reported as damage.

To back up a store, copy the whole folder while no edit is running. Make a real copy: pages are
written in place, so after `cp -al`, `apply` and `fill` refuse both folders until one of the links to
`tiles` is gone. Restore a store only while no edit is running, and replace the whole folder, so that
no log is left behind. A command that's still waiting for the old folder exits with 1.

A store takes 13 bytes a cell, and 8 a tile. On 100 million cells, `create` took 11 s and 114 MB of
memory, a ditch of 700 cells took 0.01 s, and a million new heights took 1.4 s. An edit holds the
tiles that it touches in memory, at up to about 55 bytes a cell. Every command reads the catalog and
every edit rewrites it, so tiny tiles cost time: a million of them add about 30 ms to an edit.
Large tiles slow `create`, which rewrites a tile each time that water comes into it. With tiles of
1024 it took three to four times as long, and 16 times for a valley along a tile's edge.

## What's proved
Call a store *right* if every cell has the direction and the total that its heights call for, and
every culvert has its cell's total. src/rules.stet spells that out for the cells.

**Directions and totals**
- Water takes the steepest lower neighbor, the first clockwise from north wins a tie, and a cell is a
  sink just when none is lower. It never runs uphill, along the level or off the grid.
- The tiles that `create` writes are right. If a store was right, then so is what an edit commits.
  That covers finding each cell's neighbors and passing flow between tiles, for any size of tile.
- A right total is the number of cells whose water passes through that cell, and the totals at the
  sinks then add up to the number of cells.
- A store that passes `check` has the right direction and total in every cell.
- An edit's list has each culvert that differs and no other, once each and in order of name. If the
  store was right, the totals in it are the true ones from before and after the edit.
- The course of a ditch or a bank runs from end to end with no gap, not even at a corner.

**The culverts' total**
- If the store is right, the first figure is the number of cells whose water passes through at least
  one culvert, and the second is the number whose water passes through none, for any size of tile.
- The list comes from the catalog that the figures were worked out from, in one opening of the store,
  and no file is written.

**Depths and fills** (src/routes.stet and src/fill_rules.stet spell out the terms)
- The depth that's measured for each sink is the lowest high point of its routes, less its height.
- If the store was right, a fill commits just the heights that "Sinks and fills" describes, for any
  size of tile. It never lowers the ground, moves a pond or the edge, or raises a cell more than it must.
- After such a fill, the sinks away from the edge are exactly the ponds, and the store is still right.
- A second fill to the same depth raises nothing.
- A fill is refused as too high only if it can't be done without passing 1,000,000 m.

**The log and recovery**
- The log holds just the catalogs from before and after the edit, and its new pages. It leaves out no
  tile that the edit changed. No page is written, and no edit is reported as committed, until the log
  is saved.
- A checkpoint reads nothing. It writes every page in the log and no other, each in a place that no
  other page shares, and only once the new stamp is synced. It removes the log only after it has
  synced them and saved the log's catalog.
- A command that opens a store never ignores a log that a crash left. A reader answers from the log's
  catalog and pages, and an edit first finishes its checkpoint.
- A checkpoint that finishes leaves the log's pages in place and the others as they were, however many
  earlier tries were cut short. Replaying it again changes nothing. This is proved on a model of the
  file's bytes (src/replay.stet).

**Damage**
- A catalog or a log reads back as it was written, and so does a page whose totals are at most the
  number of cells. None is accepted with a bad checksum.
- A store's page is accepted only with the checksum that the catalog lists for it. An older store
  lists none until its next edit (see NOTES.md).

**Surveys**
- `create` begins no store whose `cellsize` is under 0.01. That it accepts the rest is only tested.

## Where the proofs stop
- They can't see the disk. Those about directions, totals, depths and fills suppose that each tile which
  is read is the one that was last written. That's checked on every read, except in an older store that
  lists no checksums.
- One command, its log and the model of the file are proved separately, and not over a store's life.
- They don't say that a command finishes or gets its turn, that it never panics, or that a good request
  is accepted. Nor do they say that a sound store is never called damaged, as after a crash.
- They share the table of directions, the step from a cell to its neighbor and the test for a cell on
  the edge with the code.

## What's only tested, or checked as it runs
- That the heights and culverts are the ones you asked for is tested, from reading a grid or an edit's
  steps to working out a course and its grade. So are the counts in a report, the finding that an edit
  changes nothing, all that's printed, and the part of `check` that looks at culverts.
- Which sinks are listed, in what order and beside which depth is tested, and so is reading DEPTH.
  Depths and fills are also tested against a plain model on random terrains, and the ponds that a
  fill leaves on a noisy survey of 16 million cells.
- The culverts' total is also tested against a plain model on random terrains, and on a plane of 16
  million cells. That it's no more than the survey, even in a store that isn't right, is checked on
  every call.
- Rounding is tested on random heights at and near a half, in many notations, as a grid's cell, a step
  and DEPTH.
- That `tiles` has no other hard link is checked before each edit or recovery is logged, and is tested on
  random sets of linked copies. A link that's made after that, while the edit is written, isn't noticed.
- That a command's folder is still at its path is checked when its turn comes, and not again.
- That edits and readers get their turns is tested on random crowds in simulated time, and with real
  readers and pipes.
- Telling a store that has lost `tiles` from a folder that holds none is tested, with each set of a
  store's files.
- That `create` leaves a whole store or none, and lists its pages' checksums, is tested.
- Directions, totals and lists of culverts are also tested against a plain model on random terrains
  and edits, and against a rebuilt store of nine million cells.
- That an edit happens once or not at all is tested with simulated kills, power cuts and disk faults,
  during the edit and again during its recovery, and with real kills. So are commands that overlap.
  The disk is assumed to honor a sync, and not to harm the bytes beside a write that's cut short.
- Opening a store checks that its log belongs with its catalog, and that `tiles` has the catalog's
  fingerprint. That this tells stores and their copies apart is tested, on random mixes of their
  files, with older stores and with edits that a power cut ended at each point.
- An older store has no fingerprint until its next edit. Until then, any command may answer from another
  store's catalog with the same edit number, and plain `culverts` and `last` will.
- A page is checked only when it's read, and plain `culverts` and `last` read none. So they give the
  catalog's totals beside a damaged or older page of that same store. So does `culverts --total`, if
  that page is on no culvert's course.
- That older copies of pages are reported is tested, on random mixes of them. A checksum has 32 bits,
  so about one damaged or older page in four billion would pass. If the catalog and the stamp go back
  along with the pages that a command reads, that looks like a restored backup, and isn't reported.
