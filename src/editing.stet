// Carries out an edit, from its request to its commit.
import io
import ./audit
import ./bands
import ./catalog { Catalog, Summary }
import ./culverts { Culvert, Culverts }
import ./depths { Depth }
import ./draft { Draft }
import ./earthwork { Point }
import ./failures { Refused }
import ./fill
import ./fill_rules
import ./formats
import ./grid { Grid }
import ./layout { Cell, Layout, TileId }
import ./rules { Terrain }
import ./script { Line, Step }
import ./slope { Height }
import ./store { Store, reads_match }
import ./tile { Tile }

pub type Request = steps(List<Line>) | fill(max_depth: Depth)

pub type Outcome = unchanged(Catalog) | committed(Catalog, checkpoint_error: io.Error?)

// Every request says how things are to end up, and not what to add. So an edit that's sent again,
// by someone who didn't hear how it ended, changes nothing more.
pub fn apply(path: Path, request: Request) -> Outcome {
  // If the store was right, then so is all that's committed.
  claim before store.Editor.commit(editor, next, tiles) {
    every terrain: Terrain {
      if reads_match(terrain) and editor.store.catalog.is_right_with(terrain) {
        next.is_right_with(terrain.with_tiles(tiles))
      }
    }
  }

  // A fill commits just the heights that it calls for.
  claim before store.Editor.commit(editor, _, tiles) {
    every terrain: Terrain {
      if request is :fill(max_depth)
          and reads_match(terrain)
          and editor.store.catalog.is_right_with(terrain) {
        fill_rules.is_filled_terrain(terrain, terrain.with_tiles(tiles), max_depth)
      }
    }
  }

  // The edit lists the culverts that differ, and reports the catalog that it committed, once.
  claim before store.Editor.commit(editor, next, _) {
    next.last.effects == culverts.affected(editor.store.catalog.culverts, next.culverts)
  }

  claim store.Editor.commit.calls.size <= 1
  claim if succeeds and result is :committed(reported, _) {
    any store.Editor.commit(_, next, _) returned _ { identical(next, reported) }
  }

  editor = store.open_to_edit(path)
  Change { next, tiles } =
    prepare(editor.store, request) else return :unchanged(editor.store.catalog)
  :committed(next, editor.commit(next, tiles))
}

// The catalog after an edit, and the tiles that it changed.
data Change { next: Catalog, tiles: Map<TileId, Tile> }

// Returns none if the request changes no height and no culvert.
fn prepare(store: Store, request: Request) -> Change? {
  claim every terrain: Terrain {
    if succeeds
        and result is some(change)
        and reads_match(terrain)
        and store.catalog.is_right_with(terrain) {
      change.next.is_right_with(terrain.with_tiles(change.tiles))
    }
  }

  // A fill that changes nothing had nothing to raise.
  claim every terrain: Terrain {
    if succeeds
        and request is :fill(max_depth)
        and reads_match(terrain)
        and store.catalog.is_right_with(terrain) {
      fill_rules.is_filled_terrain(
        terrain,
        if result is some(change) { terrain.with_tiles(change.tiles) } else { terrain },
        max_depth,
      )
    }
  }

  claim if succeeds and result is some(change) {
    change.next.last.effects == culverts.affected(store.catalog.culverts, change.next.culverts)
  }

  before = store.catalog
  page_checksums = page_checksums_of(store)
  var work = Draft(store)
  var plan = match request {
    :steps(lines) => plan_steps(before, lines, edit work)
    :fill(max_depth) => plan_fill(store, max_depth)
  }

  diverted = work.reshape(plan.heights)
  update_totals(edit plan.culverts, edit work)
  effects = culverts.affected(before.culverts, plan.culverts)
  if plan.heights.is_empty() and effects.is_empty() { return none }

  last = Summary { reshaped: plan.heights.size, diverted, effects }
  next = Catalog {
    ..before,
    culverts: plan.culverts,
    edits: before.edits + 1,
    last,
    page_checksums,
  }

  Change { next, tiles: work.into_changed_tiles() }
}

fn update_totals(edit sites: Culverts, edit work: Draft) {
  claim every terrain: Terrain {
    if succeeds and (old work).has_followed(terrain) and culverts.are_current(old sites, terrain) {
      work.has_only_read(old work, terrain) and culverts.are_current(sites, work.view(terrain))
    }
  }

  for _, edit culvert in sites {
    invariant every terrain: Terrain {
      if (old work).has_followed(terrain) and culverts.are_current(old sites, terrain) {
        work.has_only_read(old work, terrain) and every other, site in sites {
          terrain.layout.has(site.cell)
            and site.area
              == if _rest.has(other) {
                terrain.area(site.cell)
              } else {
                work.view(terrain).area(site.cell)
              }
        }
      }
    }

    if work.may_have_changed(culvert.cell) { culvert.area = work.ground(culvert.cell).area }
  }
}

// The list that the edit builds on. A pre-list store gets its first one here.
fn page_checksums_of(store: Store) -> List<u32> {
  if not formats.needs_full_check(store.catalog) { return store.catalog.page_checksums }
  _ = audit.check(store)
  store.read_page_checksums()
}

// What the steps so far come to. The water is rerouted once, for all of them together.
type Plan { layout: Layout, culverts: Culverts, heights: Map<Cell, Height> = Map() }

fn plan_fill(store: Store, max_depth: Depth) -> Plan {
  claim if succeeds { identical(result.culverts, store.catalog.culverts) }
  claim every terrain: Terrain, after: Terrain {
    if succeeds
        and reads_match(terrain)
        and store.catalog.is_right_with(terrain)
        and after.layout == terrain.layout
        and after.has_heights(terrain, result.heights) {
      fill_rules.is_filled_terrain(terrain, after, max_depth)
    }
  }

  before = bands.heights(store)
  Plan {
    layout: store.catalog.layout,
    culverts: store.catalog.culverts,
    heights: fill.surface(before, max_depth).changes_from(before),
  }
}

// The plan has only the heights that differ, and its culverts have their totals from before it.
fn plan_steps(before: Catalog, lines: [Line], edit work: Draft) -> Plan {
  claim every terrain: Terrain {
    if succeeds
        and (old work).has_followed(terrain)
        and culverts.are_current(before.culverts, (old work).view(terrain)) {
      work.has_only_read(old work, terrain)
        and culverts.are_current(result.culverts, work.view(terrain))
    }
  }

  var plan = Plan { layout: before.layout, culverts: before.culverts }
  for line in lines {
    invariant every terrain: Terrain {
      if (old work).has_followed(terrain)
          and culverts.are_current(before.culverts, (old work).view(terrain)) {
        work.has_only_read(old work, terrain)
          and culverts.are_current(plan.culverts, work.view(terrain))
      }
    }

    plan.add(line.step, edit work) catch Refused(refused) {
      fail failures.at_line(line.number, refused.reason)
    }
  }

  drop_unchanged(edit plan.heights, edit work)
  plan
}

fn drop_unchanged(edit heights: Map<Cell, Height>, edit work: Draft) {
  claim every terrain: Terrain {
    if succeeds and (old work).has_followed(terrain) { work.has_only_read(old work, terrain) }
  }

  var unchanged = List<Cell>()
  for cell, height in heights {
    if height == work.ground(cell).height { unchanged.push(cell) }
  }

  for cell in unchanged { _ = heights.swap_remove(cell) }
}

fn Plan.add(edit self, step: Step, edit work: Draft) {
  claim every terrain: Terrain {
    if succeeds
        and (old work).has_followed(terrain)
        and culverts.are_current(old @culverts, (old work).view(terrain)) {
      work.has_only_read(old work, terrain) and culverts.are_current(@culverts, work.view(terrain))
    }
  }

  match step {
    :set(point) => {
      @refuse_off_grid(point.cell)
      @heights[point.cell] = point.height
    }
    :build(kind, route) => @build(kind, route, edit work)
    :place(name, cell) => {
      @refuse_off_grid(cell)
      @culverts[name] = Culvert { cell, area: work.ground(cell).area }
    }
    :remove(name) => if @culverts.swap_remove(name) is none {
      fail Refused { reason: "there's no culvert named {name}" }
    }
  }
}

fn Plan.build(edit self, kind: earthwork.Kind, route: [Point], edit work: Draft) {
  claim every terrain: Terrain {
    if succeeds and (old work).has_followed(terrain) { work.has_only_read(old work, terrain) }
  }

  for point in route { @refuse_off_grid(point.cell) }
  for leg in 1..route.size {
    invariant every terrain: Terrain {
      if (old work).has_followed(terrain) { work.has_only_read(old work, terrain) }
    }

    if route[leg - 1].cell == route[leg].cell {
      fail Refused { reason: "two points in a row are both at {route[leg].cell}" }
    }

    for point in earthwork.course(route[leg - 1], route[leg]) {
      ground = @heights.get(point.cell) else work.ground(point.cell).height
      @heights[point.cell] = kind.shape(ground, point.height)
    }
  }
}

fn Plan.refuse_off_grid(self, cell: Cell) {
  if @layout.refusal(cell) is some(reason) { fail Refused { reason } }
}
