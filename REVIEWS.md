# Reviews

## 2027-01-09, at ec005b4
One bug, in waiting for a store. No wrong figure, lost edit or panic was found outside the known gaps.

### Bug: readers that overlap keep an edit out for as long as they keep coming

    awk 'BEGIN { print "ncols 4000 nrows 4000 xllcorner 0 yllcorner 0 cellsize 1"
      for (y = 0; y < 4000; y++) for (x = 0; x < 4000; x++) print 4000 - y }' | drainage create site
    for reader in 1 2 3; do
      timeout 180 sh -c 'while drainage check site > /dev/null; do :; done' &
      sleep 0.2
    done
    time (echo 'culvert a 5,5' | drainage apply site)

- **Right:** the edit commits in about a second, once the checks that were running when it came have
  ended. NOTES.md says that each reader and edit "waits its turn". Alone, a check takes under a second
  and this edit takes 0.01 s.
- **Seen:** the edit waited three minutes, until the readers were stopped. Hundreds of checks that
  began after it went ahead of it. Two such loops were enough on a noisy survey of that size, and three
  loops of `export` held up an edit for 15 s on 4 million cells. So a parallel batch of reports can
  block all editing. Nothing was lost or damaged.

### Gaps for the owner to decide
README.md or NOTES.md names each of these. Each was tried, and could hurt a user.
1. **Input that's cut short in its last number is committed.** `printf 'set 3,1 10'`, from a line that
   was to end in `105.3`, dug a pit and changed both culverts, with exit 0. A grid that lost its last
   two bytes got a cell of 1 m for 13 m. Should input need a final line break?
2. **An older store believes another's catalog** with the same edit number. `culverts` gave 2 and 20
   cells where the ground drains 8 and 12. In the oldest stores, `cell` and `sinks` answered too. With
   the catalog of the same heights at `cellsize 30` instead of 10, even `check` and `apply` passed, with
   nine times the hectares, though NOTES.md says that an edit "refuses a mix". Only an edit that changes
   something gives such a store a fingerprint. Should there be a warning, or a command to upgrade?
3. **`apply` waits forever inside a loop that reads an `export`** of the same store. After 10 s it says
   that it's waiting, with advice about WASI that doesn't apply here.
4. **Sending an edit again undoes a later one.** After `set 1,1 14.5` and someone else's `set 1,1 13`,
   the first was committed again, with no warning.
5. **Some wrong grids are accepted.** With `cellsize 0.016666667`, a minute of arc, the survey comes to
   0.0000 ha. With no `NODATA_value`, a hole marked -32768 is a pit that takes 8 of 20 cells.
6. **A fill can rise well past DEPTH.** `fill 0` raised the middle of a flat of 1001 by 1001 by 0.5 m.
7. **Plain `culverts` answers beside damaged pages.** It exited with 0 when `tiles` was cut short or had
   older pages. Its totals were the true ones, but it's no test of a backup.

Two more aren't written down:
- An edit that's waiting while the folder is moved aside, and a backup put in its place, commits to the
  folder that was moved. It reports success, and the store at that path doesn't have it. README.md says
  to back up while no edit is running, but doesn't say so of a restore.
- A store that has lost `tiles` "holds no store", with exit 1, where a lost `catalog` is damage, with 3.

### What was tried
- 1,000 random terrains with 8 edits or fills each, against a new model in exact arithmetic, with many
  ties, extreme heights and five sizes of tile. Every report, layer, list of sinks and total matched.
- Odd arguments, names, comments, line endings and byte-order marks. Input given twice, a store inside
  another, and a store piped into itself.
- Files cut short, missing, linked or replaced while in use. Output that's closed or full.
- Stores and leftover logs made by three earlier versions, built from this history.
- Kills during and after the saving of a 2.4 GB log, on 182 million cells. Recovery was right.
- Grids of 16,777,216 by 1 and 1 by 16,777,216, and eight surveys of 16 million cells with tiles of 64
  and 1024. The times were in line with README.md.

## 2027-01-09, at b38a1d6
A second review of the same code, which looked where the first didn't. No new bug was found. The bug
and the gaps above still stand.

### More gaps for the owner to decide
None breaks a written rule, but each was seen, and could hurt a user. The worst comes first.
1. **Editing a hard-linked copy ruins the original.** After `cp -al site trial`, an edit of `trial`
   succeeded with no warning. Then `check`, `culverts` and `export` all called `site` damaged, and its old
   pages were gone. Should an edit refuse such a store, or README.md say that a backup can't be links?
2. **Input that ends early at a line break is committed too,** so a final line break wouldn't close gap 1
   above. An `export` that met a damaged page was piped through `awk` into `apply`, which placed 192 of
   the 512 culverts, with exit 0.
3. **One bad byte in the 12-byte stamp shuts the whole store.** That's reported, as it should be, but even
   `export` refuses, though every page and the catalog are sound. Should there be a way to salvage them?
4. **Names that look the same can be two culverts.** `west` with a zero-width space after it, as pasted
   text may have, placed a second culvert and didn't move the first. So did `café` in its two Unicode forms.
5. **A comment runs on past a Unicode line break.** In `set 0,0 20 # note`, U+2028, `set 1,1 3`, the second
   step was dropped and the first committed. NEL, a form feed and a vertical tab do the same.

Smaller things:
- A `set` for each of 16 million cells took 36 s and 2.7 GB. That's 170 bytes a cell, and README.md's
  figure for an edit, which counts only its tiles, is 55.
- Half a square meter rounds either way. At `cellsize 0.5`, 2 cells and 6 cells are both 0.0001 ha.
- Any folder with a subfolder named `tiles` "already holds a store", which `check` calls damaged.

### What was tried
- 4,403 runs of the built program with an error or a signal injected at a real system call, in turn
  through `create`, `apply`, `fill`, recovery and two readers. Each left the store as it was before or
  after, and a retry put it right. No `apply` or `fill` that exited with 4 had committed.
- A bit flipped at every byte of a small store, and a cut at every length, with and without a log. Every
  answer was right or was reported as damage.
- Four editors and two readers at once for a minute, with 11,090 edits and 2,394 kills. No edit was lost or
  doubled, and the totals matched a rebuilt store. Also 150 races of four `create`s, some bad or killed.
- Paths that aren't UTF-8 or have odd characters. Input from pipes, sockets and terminals that don't
  block, arriving 7 bytes at a time, and output to a slow pipe that doesn't block.
- 60,000 heights in five notations, with headers and hectares, against exact fractions.
- Fractal, whole-meter, furrowed, conical and corridor surveys of up to 16 million cells, with tiles of 64
  to 1024, and five fills that were exported and rebuilt. A million culverts, a thousand crossing
  ditches, and a ditch of four million cells. Nothing took over 40 s.

Not tried: other users' permissions, a real read-only disk, and a store that two machines share.
`stet doc io.lock` warns that on NFS or SMB a folder's lock may keep out only the one machine.
