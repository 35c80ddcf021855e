// Carries out an edit, from its steps to its commit.
import io
import ./catalog { Catalog, Summary }
import ./draft { Draft }
import ./failures { Refused }
import ./layout { Cell, Layout }
import ./script { Line, Step }
import ./slope { Height }
import ./store

pub type Outcome = unchanged(Catalog) | committed(Catalog, checkpoint_error: io.Error?)

// Every step says how things are to end up, and not what to add. So an edit that's sent again, by
// someone who didn't hear how it ended, finds nothing to change.
pub fn apply(path: Path, lines: [Line]) -> Outcome {
  editor = store.open_to_edit(path)
  before = editor.terrain.catalog
  var work = Draft(editor.terrain), plan = Plan { layout: before.layout }
  for line in lines {
    plan.add(line.step) catch Refused(refused) {
      fail failures.at_line(line.number, refused.reason)
    }
  }

  plan.heights.retain((cell, height) => height != work.ground(cell).height)
  if plan.heights.is_empty() { return :unchanged(before) }

  last = Summary { reshaped: plan.heights.size, diverted: work.reshape(plan.heights) }
  after = Catalog { ..before, edits: before.edits + 1, last }
  tiles = work.into_changed_tiles()
  :committed(after, editor.commit(after, tiles))
}

// What the steps so far come to. The water is rerouted once, for all of them together.
type Plan { layout: Layout, heights: Map<Cell, Height> = Map() }

fn Plan.add(edit self, step: Step) {
  match step {
    :set(point) => {
      @refuse_off_grid(point.cell)
      @heights[point.cell] = point.height
    }
  }
}

fn Plan.refuse_off_grid(self, cell: Cell) {
  if @layout.refusal(cell) is some(reason) { fail Refused { reason } }
}
