// Carries out an edit, from its steps to its commit.
import io
import ./audit
import ./catalog { Catalog, Summary }
import ./culverts { Culvert, Culverts }
import ./draft { Draft }
import ./earthwork { Point }
import ./failures { Refused }
import ./layout { Cell, Layout }
import ./script { Line, Step }
import ./slope { Height }
import ./store { Store }

pub type Outcome = unchanged(Catalog) | committed(Catalog, checkpoint_error: io.Error?)

// Every step says how things are to end up, and not what to add. So an edit that's sent again, by
// someone who didn't hear how it ended, changes nothing more.
pub fn apply(path: Path, lines: [Line]) -> Outcome {
  editor = store.open_to_edit(path)
  before = editor.terrain.catalog
  page_checksums = page_checksums_of(editor.terrain)
  var work = Draft(editor.terrain), plan = Plan { layout: before.layout, culverts: before.culverts }
  for line in lines {
    plan.add(line.step, edit work) catch Refused(refused) {
      fail failures.at_line(line.number, refused.reason)
    }
  }

  plan.heights.retain((cell, height) => height != work.ground(cell).height)
  diverted = work.reshape(plan.heights)
  for _, edit culvert in plan.culverts {
    if work.may_have_changed(culvert.cell) { culvert.area = work.ground(culvert.cell).area }
  }

  effects = culverts.affected(before.culverts, plan.culverts)
  if plan.heights.is_empty() and effects.is_empty() { return :unchanged(before) }

  last = Summary { reshaped: plan.heights.size, diverted, effects }
  after = Catalog {
    ..before,
    culverts: plan.culverts,
    edits: before.edits + 1,
    last,
    page_checksums,
  }

  tiles = work.into_changed_tiles()
  :committed(after, editor.commit(after, tiles))
}

// An older store's catalog lists none. A page of such a store may be out of date already, so
// they're all checked before the list vouches for them.
fn page_checksums_of(terrain: Store) -> List<u32> {
  if not terrain.catalog.page_checksums.is_empty() { return terrain.catalog.page_checksums }
  _ = audit.check(terrain)
  terrain.read_page_checksums()
}

// What the steps so far come to. The water is rerouted once, for all of them together.
type Plan { layout: Layout, culverts: Culverts, heights: Map<Cell, Height> = Map() }

fn Plan.add(edit self, step: Step, edit work: Draft) {
  match step {
    :set(point) => {
      @refuse_off_grid(point.cell)
      @heights[point.cell] = point.height
    }
    :build(kind, route) => @build(kind, route, edit work)
    :place(name, cell) => {
      @refuse_off_grid(cell)
      @culverts[name] = Culvert { cell, area: work.ground(cell).area }
    }
    :remove(name) => if @culverts.swap_remove(name) is none {
      fail Refused { reason: "there's no culvert named {name}" }
    }
  }
}

fn Plan.build(edit self, kind: earthwork.Kind, route: [Point], edit work: Draft) {
  for point in route { @refuse_off_grid(point.cell) }
  for leg in 1..route.size {
    if route[leg - 1].cell == route[leg].cell {
      fail Refused { reason: "two points in a row are both at {route[leg].cell}" }
    }

    for point in earthwork.course(route[leg - 1], route[leg]) {
      ground = @heights.get(point.cell) else work.ground(point.cell).height
      @heights[point.cell] = kind.shape(ground, point.height)
    }
  }
}

fn Plan.refuse_off_grid(self, cell: Cell) {
  if @layout.refusal(cell) is some(reason) { fail Refused { reason } }
}
