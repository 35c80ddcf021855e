# Notes

## Open questions about the spec
- **What is a culvert?** Here it's a named cell, whose total is the land that drains through it. It
  doesn't move water by itself, so a pipe under a bank is modeled by a ditch through the bank.
- **Which culverts does an edit affect?** Those whose total changed, and those that the edit placed,
  moved or removed. One that loses some cells and gains as many others isn't listed.
- **Does a cell count itself?** Yes, or the totals at the sinks couldn't add up to the number of cells.
- **Which neighbors, and which tie rule?** All eight, with a diagonal √2 times as far. Of equally
  steep ones, the first clockwise from north wins. Water never leaves the grid.
- **What about holes in a survey?** The spec has no cell without a height, so a grid with a NODATA
  cell is refused.

## Rules that must always hold
1. Water goes to the steepest lower neighbor, with ties settled the same way every time. A cell with
   no lower neighbor is a sink. Water never runs uphill or along the level.
2. After any edits, every cell's total is what a fresh count of the land upstream would give.
3. No land is lost or counted twice: the totals at all sinks add up to the number of cells.
4. An edit happens whole or not at all, and once I'm told that it's committed, it stays.
5. Recovery never adds or subtracts a diverted flow twice, however often it's interrupted.
6. An edit lists every culvert that it affected, and no other.
7. A damaged store is reported. It's never passed off as an answer.
