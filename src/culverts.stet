// The cells that planners watch, and which of them an edit affects.
import ./layout { Cell }
import ./rules { Terrain }

// `area` repeats the cell's total, so that listing the culverts reads no pages.
pub data Culvert { cell: Cell, area: Int }

pub type Culverts = Map<Text, Culvert>

// Whether each culvert is on the terrain, and has its cell's total.
pub spec fn are_current(culverts: Culverts, terrain: Terrain) -> Bool {
  every _, culvert in culverts {
    terrain.layout.has(culvert.cell) and culvert.area == terrain.area(culvert.cell)
  }
}

// `before` is none if the edit placed the culvert, and `after` is none if it removed it.
pub data Effect { name: Text, before: Culvert?, after: Culvert? }

// Returns an effect for each culvert that differs, in order of name.
pub fn affected(before: Culverts, after: Culverts) -> List<Effect> {
  // No change goes unreported.
  claim every name: Text {
    if before.get(name) != after.get(name) {
      any effect in result { effect.name == name }
    }
  }

  // Whatever is reported is a real change, with the right numbers.
  claim every effect in result {
    effect.before != effect.after
      and effect.before == before.get(effect.name)
      and effect.after == after.get(effect.name)
  }

  // Each is listed once, in order.
  claim every j in 0..result.size {
    every i in 0..j { result[i].name < result[j].name }
  }

  names = (before.keys() + after.keys().filter(name => not before.has(name))).sorted()
  changed = names.filter(name => before.get(name) != after.get(name))
  prove every name: Text {
    if before.has(name) or after.has(name) { names.has(name) }
  }

  prove every j in 0..names.size {
    every i in 0..j { names[i] != names[j] }
  }

  prove every j in 0..names.size {
    every i in 0..j { names[i] < names[j] }
  }

  prove every j in 0..changed.size {
    every i in 0..j { changed[i] < changed[j] }
  }

  changed.map(name => Effect { name, before: before.get(name), after: after.get(name) })
}
