// What tests draw at random: the ranges of their parameters, and changes to a model's terrain.
import random
import ./layout { Cell }
import ./model { Model }

// For a terrain's columns, rows and levels, and its tiles' side. Slower tests take the smaller
// ones.
pub type UpTo5 = Int where 1 <= it <= 5
pub type UpTo9 = Int where 1 <= it <= 9
pub type UpTo12 = Int where 1 <= it <= 12

// For `model.rough`. Steep ground has long courses, and gentle ground has more sinks.
pub type SteepTilt = Int where -3 <= it <= 3
pub type GentleTilt = Int where -1 <= it <= 1

// A fill's depth, in millimeters.
pub type Shallow = Int where 0 <= it <= 5

pub fn random_cell(terrain: Model, edit rng: random.Rng) -> Cell {
  Cell { column: rng.below(terrain.columns), row: rng.below(terrain.rows) }
}

// Adds from `least` to 6 millimeters to a height in the model, and returns the step that does the
// same.
pub fn random_set(edit terrain: Model, edit rng: random.Rng, least: Int = -6) -> Text {
  cell = random_cell(terrain, edit rng)
  edit height = terrain.heights[cell.row * terrain.columns + cell.column]
  height += least + rng.below(7 - least)
  "set {cell} {height}e-3\n"
}
