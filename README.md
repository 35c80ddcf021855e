# drainage

A tiled terrain store that knows how much land drains through each culvert, and keeps that current
as the ground changes. Each cell has a height, a downhill direction and a total, which counts the
cell and all that drain through it. An edit subtracts the diverted flow along its old course and adds
it along the new one, a tile at a time, and commits through a redo log.

## Try it

    stet build -o tmp/drainage
    PATH="$PWD/tmp:$PATH"
    drainage create tmp/site examples/valleys.asc
    printf 'culvert west 1,3\nculvert east 3,3\n' | drainage apply tmp/site
    echo 'ditch 3,2 11 2,2 10.5' | drainage apply tmp/site

The ditch leads the eastern valley into the western one:

    edit 2: 2 heights changed, 5 cells diverted, 2 culverts affected
    east at 3,3 drains 2 cells (0.0200 ha), was 8
    west at 1,3 drains 20 cells (0.2000 ha), was 12

| Command | What it does |
|-|-|
| `create STORE [GRID] [--tile N]` | Makes a store from an Esri ASCII grid in meters, with tiles of N by N cells (64 by default) |
| `apply STORE [STEPS]` | Commits the steps as one edit, and lists the affected culverts |
| `last STORE` | Prints the last edit's report again |
| `culverts STORE` | Lists every culvert, and the land that it drains |
| `cell STORE CELL` | Shows one cell |
| `export STORE LAYER` | Prints `heights`, `directions` or `areas` as an Esri ASCII grid. Directions are 1 for east, doubling clockwise to 128, and 0 for a sink |
| `check STORE` | Checks every checksum, direction and total |

Without GRID or STEPS, standard input is read. A CELL is `COLUMN,ROW`, from `0,0` in the northwest. An
edit has one step on each line, and `#` begins a comment.

| Step | What it does |
|-|-|
| `set CELL HEIGHT` | Gives a cell that height |
| `ditch CELL HEIGHT CELL HEIGHT …` | Digs down to an even grade, from each point to the next |
| `bank CELL HEIGHT CELL HEIGHT …` | Fills up to such a grade |
| `culvert NAME CELL` | Places a culvert, or moves it |
| `remove NAME` | Removes a culvert |

The exit code is 1 if the request was refused, 2 for a wrong command line, 3 for a damaged store and 4
if a file couldn't be read or written. After any of those, `apply` has committed nothing. After 5 or a
crash it may have, and `last` tells. Sending the same edit again is safe.

## The files
A store is a folder. `tiles` has a page for each tile, and `catalog` has the grid's shape, the
culverts and each page's checksum. An edit saves its new pages and catalog in `log`, which commits
it, and then copies them into place and removes the log. Since the log holds results and not amounts,
replaying it twice is harmless. To back up a store, copy the whole folder while no edit is running.

A store takes 13 bytes a cell. On 100 million cells, `create` took 11 s and 114 MB of memory, a ditch
of 700 cells took 0.01 s, and a million new heights took 1.4 s. An edit holds the tiles that it
touches in memory, at up to about 55 bytes a cell.

## What's proved
- Given a cell's neighbors, water takes the steepest lower one, the first clockwise from north wins a
  tie, and the cell is a sink just when none is lower. Finding the neighbors is only tested.
- Carrying changes in flow through a tile loses none, invents none, sends each to the cell downhill,
  and changes no height or direction. Starting those changes, and passing them between tiles, is only
  tested.
- An edit or a recovery writes no page before it has saved the log. A checkpoint removes the log only
  after it has synced the pages and saved the catalog. What the log holds is only tested.
- Given the culverts before and after an edit, the list has each one that differs and no other, with
  its right numbers. Keeping their totals current, and printing the list, is only tested.
- The course of a ditch or a bank runs from end to end with no gap, not even at a corner.
- Each cell lies in the tile that's looked up for it, and shares its slot there with no other.

## What's only tested, or checked as it runs
- That every total equals a fresh count, and that the sinks add up to the number of cells, is tested
  against a plain model on random terrains and edits, and against a rebuilt store of nine million
  cells. `check` verifies both on your own store.
- That an edit happens once or not at all is tested with simulated kills, power cuts and disk faults,
  during the edit and again during its recovery, and with real kills. So are commands that overlap.
  The disk is assumed to honor a sync, and not to harm the bytes beside a write that's cut short.
- Checksums are checked on every read, and so is that the three files belong together, and that a
  page has the checksum that the catalog lists for it, which an older copy doesn't.
