// Carries out an edit, from its request to its commit.
import io
import ./audit
import ./catalog { Catalog, Summary }
import ./culverts { Culvert, Culverts }
import ./depths { Depth }
import ./draft { Draft }
import ./earthwork { Point }
import ./failures { Refused }
import ./fill
import ./fill_rules
import ./formats
import ./grid { Grid }
import ./layout { Cell, Layout, TileId }
import ./rules { Terrain }
import ./script { Line, Step }
import ./slope { Height }
import ./store { Store }
import ./tile { Tile }

pub type Request = steps(List<Line>) | fill(max_depth: Depth)

pub type Outcome = unchanged(Catalog) | committed(Catalog, checkpoint_error: io.Error?)

// Every request says how things are to end up, and not what to add. So an edit that's sent again,
// by someone who didn't hear how it ended, changes nothing more.
pub fn apply(path: Path, request: Request) -> Outcome {
  // If the store was right, then so is all that's committed.
  claim before store.Editor.commit(editor, next, tiles) {
    every stored: Terrain {
      if store.reads_match(stored) and editor.terrain.catalog.is_right_with(stored) {
        next.is_right_with(stored.with_tiles(tiles))
      }
    }
  }

  // A fill commits just the heights that it calls for.
  claim before store.Editor.commit(editor, _, tiles) {
    every stored: Terrain {
      if request is :fill(max_depth)
          and store.reads_match(stored)
          and editor.terrain.catalog.is_right_with(stored) {
        fill_rules.is_filled_terrain(stored, stored.with_tiles(tiles), max_depth)
      }
    }
  }

  // The edit lists the culverts that differ, and reports the catalog that it committed, once.
  claim before store.Editor.commit(editor, next, _) {
    next.last.effects == culverts.affected(editor.terrain.catalog.culverts, next.culverts)
  }

  claim store.Editor.commit.calls.size <= 1
  claim if succeeds and result is :committed(reported, _) {
    any store.Editor.commit(_, next, _) returned _ { identical(next, reported) }
  }

  editor = store.open_to_edit(path)
  Change { next, tiles } =
    prepare(editor.terrain, request) else return :unchanged(editor.terrain.catalog)
  :committed(next, editor.commit(next, tiles))
}

// The catalog after an edit, and the tiles that it changed.
data Change { next: Catalog, tiles: Map<TileId, Tile> }

// Returns none if the request changes no height and no culvert.
fn prepare(terrain: Store, request: Request) -> Change? {
  claim every stored: Terrain {
    if succeeds
        and result is some(change)
        and store.reads_match(stored)
        and terrain.catalog.is_right_with(stored) {
      change.next.is_right_with(stored.with_tiles(change.tiles))
    }
  }

  // A fill that changes nothing had nothing to raise.
  claim every stored: Terrain {
    if succeeds
        and request is :fill(max_depth)
        and store.reads_match(stored)
        and terrain.catalog.is_right_with(stored) {
      fill_rules.is_filled_terrain(
        stored,
        if result is some(change) { stored.with_tiles(change.tiles) } else { stored },
        max_depth,
      )
    }
  }

  claim if succeeds and result is some(change) {
    change.next.last.effects == culverts.affected(terrain.catalog.culverts, change.next.culverts)
  }

  before = terrain.catalog
  page_checksums = page_checksums_of(terrain)
  var work = Draft(terrain)
  var plan = match request {
    :steps(lines) => plan_steps(before, lines, edit work)
    :fill(max_depth) => plan_fill(terrain, max_depth)
  }

  diverted = work.reshape(plan.heights)
  update_totals(edit plan.culverts, edit work)
  effects = culverts.affected(before.culverts, plan.culverts)
  if plan.heights.is_empty() and effects.is_empty() { return none }

  last = Summary { reshaped: plan.heights.size, diverted, effects }
  next = Catalog {
    ..before,
    culverts: plan.culverts,
    edits: before.edits + 1,
    last,
    page_checksums,
  }

  Change { next, tiles: work.into_changed_tiles() }
}

fn update_totals(edit sites: Culverts, edit work: Draft) {
  claim every stored: Terrain {
    if succeeds and (old work).has_followed(stored) and culverts.are_current(old sites, stored) {
      work.has_only_read(old work, stored) and culverts.are_current(sites, work.view(stored))
    }
  }

  for _, edit culvert in sites {
    invariant every stored: Terrain {
      if (old work).has_followed(stored) and culverts.are_current(old sites, stored) {
        work.has_only_read(old work, stored) and every other, site in sites {
          stored.layout.has(site.cell)
            and site.area
              == if _rest.has(other) {
                stored.area(site.cell)
              } else {
                work.view(stored).area(site.cell)
              }
        }
      }
    }

    if work.may_have_changed(culvert.cell) { culvert.area = work.ground(culvert.cell).area }
  }
}

// The list that the edit builds on. A pre-list store gets its first one here.
fn page_checksums_of(terrain: Store) -> List<u32> {
  if not formats.needs_full_check(terrain.catalog) { return terrain.catalog.page_checksums }
  _ = audit.check(terrain)
  terrain.read_page_checksums()
}

// What the steps so far come to. The water is rerouted once, for all of them together.
type Plan { layout: Layout, culverts: Culverts, heights: Map<Cell, Height> = Map() }

fn plan_fill(terrain: Store, max_depth: Depth) -> Plan {
  claim if succeeds { identical(result.culverts, terrain.catalog.culverts) }
  claim every stored: Terrain, after: Terrain {
    if succeeds
        and store.reads_match(stored)
        and terrain.catalog.is_right_with(stored)
        and after.layout == stored.layout
        and after.has_heights(stored, result.heights) {
      fill_rules.is_filled_terrain(stored, after, max_depth)
    }
  }

  before = terrain.heights()
  Plan {
    layout: terrain.catalog.layout,
    culverts: terrain.catalog.culverts,
    heights: fill.surface(before, max_depth).changes_from(before),
  }
}

// The plan has only the heights that differ, and its culverts have their totals from before it.
fn plan_steps(before: Catalog, lines: [Line], edit work: Draft) -> Plan {
  claim every stored: Terrain {
    if succeeds
        and (old work).has_followed(stored)
        and culverts.are_current(before.culverts, (old work).view(stored)) {
      work.has_only_read(old work, stored)
        and culverts.are_current(result.culverts, work.view(stored))
    }
  }

  var plan = Plan { layout: before.layout, culverts: before.culverts }
  for line in lines {
    invariant every stored: Terrain {
      if (old work).has_followed(stored)
          and culverts.are_current(before.culverts, (old work).view(stored)) {
        work.has_only_read(old work, stored)
          and culverts.are_current(plan.culverts, work.view(stored))
      }
    }

    plan.add(line.step, edit work) catch Refused(refused) {
      fail failures.at_line(line.number, refused.reason)
    }
  }

  drop_unchanged(edit plan.heights, edit work)
  plan
}

fn drop_unchanged(edit heights: Map<Cell, Height>, edit work: Draft) {
  claim every stored: Terrain {
    if succeeds and (old work).has_followed(stored) { work.has_only_read(old work, stored) }
  }

  var unchanged = List<Cell>()
  for cell, height in heights {
    if height == work.ground(cell).height { unchanged.push(cell) }
  }

  for cell in unchanged { _ = heights.swap_remove(cell) }
}

fn Plan.add(edit self, step: Step, edit work: Draft) {
  claim every stored: Terrain {
    if succeeds
        and (old work).has_followed(stored)
        and culverts.are_current(old @culverts, (old work).view(stored)) {
      work.has_only_read(old work, stored) and culverts.are_current(@culverts, work.view(stored))
    }
  }

  match step {
    :set(point) => {
      @refuse_off_grid(point.cell)
      @heights[point.cell] = point.height
    }
    :build(kind, route) => @build(kind, route, edit work)
    :place(name, cell) => {
      @refuse_off_grid(cell)
      @culverts[name] = Culvert { cell, area: work.ground(cell).area }
    }
    :remove(name) => if @culverts.swap_remove(name) is none {
      fail Refused { reason: "there's no culvert named {name}" }
    }
  }
}

fn Plan.build(edit self, kind: earthwork.Kind, route: [Point], edit work: Draft) {
  claim every stored: Terrain {
    if succeeds and (old work).has_followed(stored) { work.has_only_read(old work, stored) }
  }

  for point in route { @refuse_off_grid(point.cell) }
  for leg in 1..route.size {
    invariant every stored: Terrain {
      if (old work).has_followed(stored) { work.has_only_read(old work, stored) }
    }

    if route[leg - 1].cell == route[leg].cell {
      fail Refused { reason: "two points in a row are both at {route[leg].cell}" }
    }

    for point in earthwork.course(route[leg - 1], route[leg]) {
      ground = @heights.get(point.cell) else work.ground(point.cell).height
      @heights[point.cell] = kind.shape(ground, point.height)
    }
  }
}

fn Plan.refuse_off_grid(self, cell: Cell) {
  if @layout.refusal(cell) is some(reason) { fail Refused { reason } }
}
