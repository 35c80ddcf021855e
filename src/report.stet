// What the commands print.
import ./ascii_grid { Placement }
import ./audit { Sinks }
import ./catalog { Catalog }
import ./layout { Cell }
import ./meters
import ./tile { Ground }

const square_meters_per_hectare = 10_000.0

// Four places of a hectare are a square meter.
fn land(cells: Int, placement: Placement) -> Text {
  hectares = F64(cells) * placement.cell_size * placement.cell_size / square_meters_per_hectare
  "{cells} {if cells == 1 { "cell" } else { "cells" }} ({hectares.to_fixed(4)} ha)"
}

pub fn cell(place: Cell, ground: Ground, placement: Placement) -> Text {
  course = if ground.direction == :sink { "is a sink" } else { "runs {ground.direction.name}" }
  "{place}: {meters.text(ground.height)} m, {course}, drains {land(ground.area, placement)}\n"
}

pub fn checked(sinks: Sinks, placement: Placement) -> Text {
  "ok: {land(sinks.area, placement)} in {sinks.count.with_noun("sink", "sinks")}\n"
}

pub fn last_edit(contents: Catalog) -> Text {
  if contents.edits == 0 { return "no edits yet\n" }
  reshaped = contents.last.reshaped.with_noun("height", "heights")
  diverted = contents.last.diverted.with_noun("cell", "cells")
  "edit {contents.edits}: {reshaped} changed, {diverted} diverted\n"
}

pub fn unchanged(contents: Catalog) -> Text {
  "nothing to change, so the store stays at edit {contents.edits}\n"
}
