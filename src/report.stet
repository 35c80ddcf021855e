// What the commands print.
import ./ascii_grid { Placement }
import ./audit { SinkTally }
import ./catalog { Catalog }
import ./catchment { Totals }
import ./culverts { Culvert, Effect }
import ./layout { Cell }
import ./meters
import ./sinks { Sink }
import ./tile { Ground }

const square_meters_per_hectare = 10_000.0

// Four places of a hectare are a square meter.
fn land(cells: Int, placement: Placement) -> Text {
  hectares = F64(cells) * placement.cell_size * placement.cell_size / square_meters_per_hectare
  "{cells} {if cells == 1 { "cell" } else { "cells" }} ({hectares.to_fixed(4)} ha)"
}

pub fn cell(place: Cell, ground: Ground, placement: Placement) -> Text {
  course = if ground.direction == :sink { "is a sink" } else { "runs {ground.direction.name}" }
  "{place}: {meters.text(ground.height)} m, {course}, drains {land(ground.area, placement)}\n"
}

pub fn sink(found: Sink, placement: Placement) -> Text {
  depth = if found.depth is some(deep) { "{meters.text(deep)} m deep" } else { "on the edge" }
  "{found.cell}: {meters.text(found.height)} m, {depth}, drains {land(found.area, placement)}\n"
}

pub fn checked(sinks: SinkTally, placement: Placement) -> Text {
  "ok: {land(sinks.area, placement)} in {sinks.count.with_noun("sink", "sinks")}\n"
}

pub fn last_edit(contents: Catalog) -> Text {
  if contents.edits == 0 { return "no edits yet\n" }
  reshaped = contents.last.reshaped.with_noun("height", "heights")
  diverted = contents.last.diverted.with_noun("cell", "cells")
  affected = contents.last.effects.size.with_noun("culvert", "culverts")
  "edit {contents.edits}: {reshaped} changed, {diverted} diverted, {affected} affected\n"
    + contents.last.effects.map(each => effect(each, contents.placement)).join("")
}

fn effect(change: Effect, placement: Placement) -> Text {
  after = change.after else return "{change.name} is removed\n"
  history = match change.before {
    none => "new"
    some(before) if before.cell == after.cell => "was {before.area}"
    some(before) => "was {before.area} at {before.cell}"
  }

  "{culvert(change.name, after, placement)}, {history}\n"
}

fn culvert(name: Str, site: Culvert, placement: Placement) -> Text {
  "{name} at {site.cell} drains {land(site.area, placement)}"
}

pub fn all_culverts(contents: Catalog) -> Text {
  entries = contents.culverts.entry_list().sorted_by(entry => entry.key[..])
  entries.map(entry => "{culvert(entry.key, entry.value, contents.placement)}\n").join("")
}

pub fn totals(found: Totals, placement: Placement) -> Text {
  "through culverts: {land(found.through_culverts, placement)}\n"
    + "elsewhere: {land(found.elsewhere, placement)}\n"
}

pub fn unchanged(contents: Catalog) -> Text {
  "nothing to change, so the store stays at edit {contents.edits}\n"
}
