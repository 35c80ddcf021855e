# Notes

## Open questions
None.

## Rules that must always hold
1. Water goes to the steepest lower neighbor, with ties settled the same way every time. A cell with
   no lower neighbor is a sink. Water never runs uphill or along the level.
2. After any edits, every cell's total is what a fresh count of the land upstream would give.
3. No land is lost or counted twice: the totals at all sinks add up to the number of cells.
4. An edit happens whole or not at all, and once I'm told that it's committed, it stays.
5. Recovery never adds or subtracts a diverted flow twice, however often it's interrupted.
6. An edit lists every culvert that it affected, and no other.
7. A damaged page, catalog or log is reported, and so is an older copy of a page. It's never passed
   off as an answer.
8. No command gives an answer, or commits an edit, from a catalog that belongs with other ground.
9. A store is never called damaged just because a crash interrupted an edit or its recovery.
10. A refused `create` leaves no store.
11. A fill never lowers the ground, and never moves a pond or the edge.
12. After a fill, the sinks away from the edge are exactly the ponds, and every total is true.
13. Filling again with the same DEPTH changes nothing, so I can repeat it after a crash.
14. The two figures of `culverts --total` are for the same ground and the same culverts as the list
    above them.
15. Asking for the total changes nothing in the store.
16. An edit changes no store but the one that's at the path I gave when its turn comes.
17. Readers that keep coming can't keep an edit out.
18. A height is rounded by its written value alone, the same way wherever I give it.

## Other rules that a user would notice
- A culvert is a named cell, whose total is the land that drains through it. It doesn't move water by
  itself, so a pipe under a bank is modeled by a ditch through the bank.
- An edit affects the culverts whose total changed, and those that it placed, moved or removed. One
  that loses some cells and gains as many others isn't listed.
- A cell counts itself in its total.
- A cell has eight neighbors, with a diagonal √2 times as far. Of equally steep ones, the first
  clockwise from north wins. Water never leaves the grid.
- Heights and DEPTH are rounded to the nearest millimeter, and exactly half goes away from zero.
- Once rounded, a height lies within 1,000 km of the datum. A grid has at most 16,777,216 columns and
  as many rows. Both limits keep the arithmetic exact in 64 bits.
- A grid with a NODATA cell is refused. A cell is NODATA if it equals the header's `NODATA_value` as a
  32-bit float, or -9999 if the header has none. `export` writes none, so add one to read back ground
  that's really at -9999 m.
- Only `fill` fills flats and pits. Until then, a level ditch is a row of sinks.
- Every cell of a level lake is a sink, with the same depth, so `sinks` prints a line for each.
- Two sinks at the same height are no way out for each other, since neither is lower. Both are
  measured to the rim around the two, however low the ridge between them.
- `sinks --min` takes any whole number, and lists every sink if that's 1 or less.
- A DEPTH of -0.0004 is negative, though it rounds to 0, so it's a wrong command line. `-0` counts as 0.
- `culverts --total` reads the pages along the culverts' courses. If one is damaged, it prints nothing,
  not even the list.
- Hectares take the grid's `cellsize` to be in meters. A store that was made with one under 0.01 still
  answers and takes edits, though `create` would refuse its export.
- A ditch or a bank is one cell wide, and each of its cells shares a side with the next. Two points in
  a row can't be in the same cell. Where its line goes just through a corner, it steps east or west
  first, so drawing it from the other end can take other cells.
- An edit's lines may end in LF, CR LF or CR.
- Input needs no final line break. So an edit that's cut short in `set 3,1 105.3` can commit
  `set 3,1 10`, and so can a grid's last cell.
- Steps apply in order, each to the ground that the earlier ones left. One bad step refuses them all.
- An edit that changes no height and no culvert isn't committed, and takes no number.
- Edits have no ids. Any may be sent again after a crash, but one that removes a culvert which is
  already gone is refused, as a mistyped name is. If someone else has edited since, `last` shows their
  edit, and sending yours again may undo theirs.
- A culvert's name is one word, with no control characters, and case matters. Several culverts may
  share a cell. Lists are in the byte order of the names.
- An edit whose checkpoint fails is still committed. It exits with 0, and warns on standard error.
- While `tiles` has another hard link, `apply` and `fill` refuse the store, and don't finish a leftover
  log. They look when their turn comes, and again just before they commit. Readers still answer.
- A folder with a `catalog` file and no `tiles` is a damaged store, whatever that file holds. With
  `tiles.unfinished` beside it, it's what a `create` left, and holds no store.
- `create` needs a folder that's missing, empty, or left by a `create` that didn't finish.
- Readers share a store, and an edit has it alone. Each waits its turn, with no time limit. An
  `export` holds up edits until it has been read to the end, so a script that runs `apply` while it's
  still reading an export of that store waits forever.
- Readers that come while an edit is next in line wait for it, and then go ahead of the edit after it.
  Edits are in no fixed order among themselves. A command that's suspended as it waits, as by Ctrl-Z,
  keeps its place, and so holds up others.
- While an `export` is holding up an edit, new readers go ahead, and answer from before that edit.
  Only this program's `export` lets them, and not an earlier program's, or `flock` on the folder.
- When its turn comes, a command is refused if its path no longer leads to the folder that it waited
  for. That goes for `create` too, and for a symbolic link that was pointed elsewhere. A relative path
  still leads there if the working folder moved along with the store.
- Only `apply` and `fill` finish an edit that a crash left in the log. Other commands read through it.
- A catalog counts only beside the `tiles` that it was saved with. Beside another store's, or those of
  a copy that has other edits, every command reports damage and changes nothing. That's so even if
  the ground is the same, unless the two were made and edited in just the same way.
- A store from before catalogs had fingerprints gets one with its next edit, and then the earlier
  program can't open it. Until then, readers match its files by their edit number alone. An edit first
  compares every page's checksum with the catalog's list, so it refuses a mix, or any older page.
- While a log is left in such a store, or beside a stamp that a power cut tore, every command makes
  that comparison, which takes a read for each tile.
- A log counts only beside the catalog that its edit began or ended with. Beside any other, the store
  is damaged until the log is taken away. The earliest logs are matched by their number alone, and
  only with a catalog that has no fingerprint. An earlier program can't read this one's logs.
- A store from before catalogs listed their pages' checksums gets the list with its next edit, which
  first checks the whole store as `check` does. Until then, so does `culverts --total`, for rule 14.
  Only those three can notice an older copy of a page, and only if it disagrees with a neighboring tile
  or a culvert. One that doesn't is kept as the true page. After that edit, the earlier program can't
  open the store.
