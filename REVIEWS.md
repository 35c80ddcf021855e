# Reviews

## 2027-01-09, at ec005b4
One bug, in waiting for a store. No wrong figure, lost edit or panic was found outside the known gaps.

### Bug: readers that overlap keep an edit out for as long as they keep coming

    awk 'BEGIN { print "ncols 4000 nrows 4000 xllcorner 0 yllcorner 0 cellsize 1"
      for (y = 0; y < 4000; y++) for (x = 0; x < 4000; x++) print 4000 - y }' | drainage create site
    for reader in 1 2 3; do
      timeout 180 sh -c 'while drainage check site > /dev/null; do :; done' &
      sleep 0.2
    done
    time (echo 'culvert a 5,5' | drainage apply site)

- **Right:** the edit commits in about a second, once the checks that were running when it came have
  ended. NOTES.md says that each reader and edit "waits its turn". Alone, a check takes under a second
  and this edit takes 0.01 s.
- **Seen:** the edit waited three minutes, until the readers were stopped. Hundreds of checks that
  began after it went ahead of it. Two such loops were enough on a noisy survey of that size, and three
  loops of `export` held up an edit for 15 s on 4 million cells. So a parallel batch of reports can
  block all editing. Nothing was lost or damaged.

### Gaps for the owner to decide
README.md or NOTES.md names each of these. Each was tried, and could hurt a user.
1. **Input that's cut short in its last number is committed.** `printf 'set 3,1 10'`, from a line that
   was to end in `105.3`, dug a pit and changed both culverts, with exit 0. A grid that lost its last
   two bytes got a cell of 1 m for 13 m. Should input need a final line break?
2. **An older store believes another's catalog** with the same edit number. `culverts` gave 2 and 20
   cells where the ground drains 8 and 12. In the oldest stores, `cell` and `sinks` answered too. With
   the catalog of the same heights at `cellsize 30` instead of 10, even `check` and `apply` passed, with
   nine times the hectares, though NOTES.md says that an edit "refuses a mix". Only an edit that changes
   something gives such a store a fingerprint. Should there be a warning, or a command to upgrade?
3. **`apply` waits forever inside a loop that reads an `export`** of the same store. After 10 s it says
   that it's waiting, with advice about WASI that doesn't apply here.
4. **Sending an edit again undoes a later one.** After `set 1,1 14.5` and someone else's `set 1,1 13`,
   the first was committed again, with no warning.
5. **Some wrong grids are accepted.** With `cellsize 0.016666667`, a minute of arc, the survey comes to
   0.0000 ha. With no `NODATA_value`, a hole marked -32768 is a pit that takes 8 of 20 cells.
6. **A fill can rise well past DEPTH.** `fill 0` raised the middle of a flat of 1001 by 1001 by 0.5 m.
7. **Plain `culverts` answers beside damaged pages.** It exited with 0 when `tiles` was cut short or had
   older pages. Its totals were the true ones, but it's no test of a backup.

Two more aren't written down:
- An edit that's waiting while the folder is moved aside, and a backup put in its place, commits to the
  folder that was moved. It reports success, and the store at that path doesn't have it. README.md says
  to back up while no edit is running, but doesn't say so of a restore.
- A store that has lost `tiles` "holds no store", with exit 1, where a lost `catalog` is damage, with 3.

### What was tried
- 1,000 random terrains with 8 edits or fills each, against a new model in exact arithmetic, with many
  ties, extreme heights and five sizes of tile. Every report, layer, list of sinks and total matched.
- Odd arguments, names, comments, line endings and byte-order marks. Input given twice, a store inside
  another, and a store piped into itself.
- Files cut short, missing, linked or replaced while in use. Output that's closed or full.
- Stores and leftover logs made by three earlier versions, built from this history.
- Kills during and after the saving of a 2.4 GB log, on 182 million cells. Recovery was right.
- Grids of 16,777,216 by 1 and 1 by 16,777,216, and eight surveys of 16 million cells with tiles of 64
  and 1024. The times were in line with README.md.
