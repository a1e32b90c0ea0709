// The rules know only whether a cell is set. These read the same cells smoothly, for the feel of
// the batter and for its picture.
import ../rules/batter { Batter, Stride, cell_size, cells_across }
import ../rules/spot { Spot, cake_radius }
import ./heat { cell_center, cell_width }
import ./skewer { distance_from }
import ./vector { Vector, ease }

// Batter starts to thicken this many seconds before it sets.
const thickening_seconds = 16.0

const first_cell = cell_center(0.0, 0.0)

// A set patch doesn't spread, but the batter is thick for this far round it, as it is by the crust.
const patch_thickening = 0.12

// How long the batter at a point feels as if it will stay soft. It's negative once that has set.
// A patch isn't felt before it sets, so the skewer draws nothing in and pushes nothing away.
pub fn seconds_left(batter: Batter, point: Vector) -> F64 {
  until_heated = seconds_until_heated(batter, point)
  patch = batter.set_patch() else return until_heated
  min(until_heated, thickening_seconds * distance_from(patch, point) / patch_thickening)
}

fn seconds_until_heated(batter: Batter, point: Vector) -> F64 {
  place = (point - first_cell) / cell_width
  column = place.x.floor().to_int_clamped(0, cells_across - 2)
  row = place.y.floor().to_int_clamped(0, cells_across - 2)
  (across, down) = (place.x - F64(column), place.y - F64(row))
  upper = mix(batter.cell_heated_at(column, row), batter.cell_heated_at(column + 1, row), across)
  lower =
    mix(batter.cell_heated_at(column, row + 1), batter.cell_heated_at(column + 1, row + 1), across)
  (upper + (lower - upper) * down - F64(batter.now)) / 1000.0
}

fn mix(from: Int, to: Int, part: F64) -> F64 { F64(from) + F64(to - from) * part }

// From 0 for batter that's setting, to 1 for batter that's still runny.
pub fn runniness(batter: Batter, point: Vector) -> F64 {
  ease(seconds_left(batter, point) / thickening_seconds)
}

// The direction away from the metal, in which the batter is softer and the cake domes up.
pub fn inward(batter: Batter, point: Vector) -> Vector {
  (right, down) = (Vector { x: 0.04 }, Vector { y: 0.04 })
  Vector {
    x: seconds_left(batter, point + right) - seconds_left(batter, point - right),
    y: seconds_left(batter, point + down) - seconds_left(batter, point - down),
  }.with_length(1.0)
}

// A distance in radii, as the rules measure it.
pub fn stride(distance: F64) -> Stride {
  (distance * F64(cake_radius)).round().to_int_clamped(-cell_size, cell_size)
}

// Where something ends up when the batter carries it along.
pub fn carry(batter: Batter, from: Spot, distance: Vector) -> Spot {
  batter.travel(from, stride(distance.x), stride(distance.y))
}
