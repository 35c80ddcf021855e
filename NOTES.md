# Notes

## Open questions
None.

## Rules that must always hold
1. Water goes to the steepest lower neighbor, with ties settled the same way every time. A cell with
   no lower neighbor is a sink. Water never runs uphill or along the level.
2. After any edits or fills, every cell's total is what a fresh count of the land upstream would give.
3. No land is lost or counted twice: the totals at all sinks add up to the number of cells.
4. An edit happens whole or not at all, and once I'm told that it's committed, it stays.
5. Recovery never adds or subtracts a diverted flow twice, however often it's interrupted.
6. An edit lists every culvert that it affected, and no other.
7. No command gives an answer, or commits an edit, from a damaged page, catalog or log, a stale page,
   or a catalog that belongs with other ground. It reports damage instead. The last entry below says
   where the earlier formats fall short of this.
8. A store is never called damaged just because a crash interrupted an edit or its recovery.
9. A refused `create` leaves no store.
10. A fill never lowers the ground, and never moves a pond or the edge. After it, the sinks away from
    the edge are exactly the ponds.
11. Filling again with the same DEPTH changes nothing, so I can repeat it after a crash.
12. The two figures of `culverts --total` are for the same ground and the same culverts as the list
    above them, and asking for them changes nothing in the store.
13. An edit changes no store but the one that's at the path I gave when its turn comes.
14. Readers that keep coming can't keep an edit out.
15. A height is rounded by its written value alone, the same way wherever I give it.

## Other rules that a user would notice
**Ground and grids**
- A diagonal neighbor counts as √2 times as far away.
- Heights and DEPTH are rounded to the nearest millimeter, and exactly half goes away from zero.
- Once rounded, a height lies within 1,000 km of the datum. A grid has at most 16,777,216 columns and
  as many rows. Both limits keep the arithmetic exact in 64 bits.
- A grid with a NODATA cell is refused. A cell is NODATA if it equals the header's `NODATA_value` as a
  32-bit float, or -9999 if the header has none. `export` writes none, so add one to read back ground
  that's really at -9999 m.

**Edits**
- An edit's lines may end in LF, CR LF or CR.
- Steps apply in order, each to the ground that the earlier ones left. One bad step refuses them all.
- A ditch or a bank is one cell wide, and two points in a row can't be in the same cell. Where its line
  goes just through a corner, it steps east or west first, so drawing it from the other end can take
  other cells.
- An edit that changes no height and no culvert isn't committed, and takes no number.
- Edits have no ids. If someone else has edited since yours, `last` shows their edit, and sending
  yours again may undo theirs.
- An edit whose checkpoint fails is still committed. It exits with 0, and warns on standard error.

**Culverts and sinks**
- A culvert's name is one word, with no control characters, and case matters. Lists are in the byte
  order of the names.
- An edit affects the culverts whose total changed, and those that it placed, moved or removed. One
  that loses some cells and gains as many others isn't listed.
- If a page on a culvert's course is damaged, `culverts --total` prints nothing, not even the list.
- Every cell of a level lake or ditch is a sink, so `sinks` prints a line for each. Sinks at the same
  height are no way out for each other, so they're all measured to the rim around them.
- `sinks --min` takes any whole number, and lists every sink if that's 1 or less.
- A DEPTH of -0.0004 is negative, though it rounds to 0, so it's a wrong command line. `-0` counts as 0.

**Waiting**
- Readers that waited for one edit go ahead of the edit after it. Edits are in no fixed order among
  themselves. A command that's suspended as it waits, as by Ctrl-Z, keeps its place, and so holds up
  others.
- Readers don't go ahead of an edit that waits behind an earlier program's `export`, or `flock`.
- A command that waited exits with 1 if its path now leads to another folder or none, even through a
  symbolic link, and even if it's `create`. A relative path still leads there if the working folder
  moved along with the store.

**A store's folder**
- `create` needs a folder that's missing, empty, or left by a `create` that didn't finish.
- A folder with a `catalog` file and no `tiles` is a damaged store, whatever that file holds. With
  `tiles.unfinished` beside it, it's what a `create` left, and holds no store.
- Only `apply` and `fill` finish an edit that a crash left in the log, and not while `tiles` has
  another hard link. Other commands read through the log. An earlier program can't read this one's.
- A catalog counts only beside the `tiles` that it was saved with, and a log only beside the catalog
  that its edit began or ended with. Any other mix is damage to every command, until the right file is
  put back or the log is taken away. That's so even if the ground is the same, unless the two stores
  were made and edited in just the same way. Two earlier formats are matched more loosely, until an
  edit brings them up to date and the earlier program can no longer open them:
  - A *pre-fingerprint* store is stamped with its edit number, and not a hash of its catalog. So
    readers take any catalog with that number, and the earliest logs are matched by number too. An
    edit, or any command that finds a log, also compares each page with the checksum that the catalog
    lists. That refuses other heights or a stale page. But it takes the catalog of the same heights at
    another `cellsize`, or with other culverts, and an edit then keeps that for good.
  - A *pre-list* store doesn't have those checksums either, so an edit and `culverts --total` first do
    what `check` does. That notices a stale page or another store's catalog only where it disagrees
    with a neighboring tile or a culvert's total. An edit keeps any other as true.
