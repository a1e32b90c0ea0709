// Where the batter has set, and how things move through the rest. The cake is a grid of small
// cells, each of which sets at a time that's fixed when the batter is poured.
import ./spot { Coordinate, Spot, cake_radius, reach }

pub const cell_size = 1000
pub const cells_across = 128

// Nothing moves by more than a cell at a time, so nothing can jump a wall.
pub type Stride = Int where -cell_size <= it <= cell_size

// When the heat sets each cell, row by row, in milliseconds of baking. The tin, and everything
// outside it, counts as set from the start.
pub type Schedule = List<Int> where it.size == cells_across * cells_across

pub const patch_radius = cake_radius * 15 / 100

// A patch is marked for this many milliseconds before it sets.
pub const patch_warning = 3000

// The round patch that Nana's skewer sets all at once, ahead of the heat.
pub data Patch { center: Spot, sets_at: Int } where sets_at >= patch_warning

// A cell is in the patch if its middle is.
pub fn Patch.has_cell(self, column: Int, row: Int) -> Bool {
  across = column * cell_size + cell_size / 2 - reach - @center.x
  down = row * cell_size + cell_size / 2 - reach - @center.y
  across * across + down * down <= patch_radius * patch_radius
}

pub type Batter {
  sets_at: Schedule,
  pub readonly patch: Patch?,
  pub readonly done_at: Int,
  pub readonly now: Int,
}
  claim 0 <= @now <= @done_at
  claim every time in @sets_at { time <= @done_at }
  claim every method { @follows(old self) }

pub fn Batter.new(take sets_at: Schedule, patch: Patch? = none) -> Batter {
  claim result.now == 0 and result.patch == patch

  // Each cell sets when it was meant to, and the baking ends when the heat reaches the last.
  claim every row in 0..cells_across {
    every column in 0..cells_across {
      heated_at = sets_at[row * cells_across + column]
      if patch is some(round) and round.has_cell(column, row) {
        result.cell_sets_at(column, row) == min(heated_at, round.sets_at)
      } else {
        result.cell_sets_at(column, row) == heated_at
      }
    }
  }

  claim result.done_at == 0 or sets_at.has(result.done_at)

  var done_at = 0
  for time in sets_at { done_at = max(done_at, time) }
  Batter { sets_at, patch, done_at, now: 0 }
}

pub fn cell_of(coordinate: Coordinate) -> Int { (coordinate + reach) / cell_size }

// This leaves out the patch, so what's felt or painted from it can't give that away.
pub fn Batter.cell_heated_at(self, column: Int, row: Int) -> Int {
  require 0 <= column < cells_across and 0 <= row < cells_across

  @sets_at[row * cells_across + column]
}

pub fn Batter.cell_sets_at(self, column: Int, row: Int) -> Int {
  require 0 <= column < cells_across and 0 <= row < cells_across

  heated_at = @cell_heated_at(column, row)
  if @patch is some(patch) and patch.has_cell(column, row) {
    min(heated_at, patch.sets_at)
  } else {
    heated_at
  }
}

pub fn Batter.marked_patch(self) -> Patch? {
  patch = try @patch
  if patch.sets_at - patch_warning <= @now < patch.sets_at { patch } else { none }
}

pub fn Batter.set_patch(self) -> Patch? {
  patch = try @patch
  if patch.sets_at <= @now { patch } else { none }
}

pub fn Batter.is_set(self, spot: Spot) -> Bool {
  // A spot sets with the cell that covers it.
  claim every row in 0..cells_across {
    every column in 0..cells_across {
      (left, top) = (column * cell_size - reach, row * cell_size - reach)
      if left <= spot.x < left + cell_size and top <= spot.y < top + cell_size {
        result == (@now >= @cell_sets_at(column, row))
      }
    }
  }

  @cell_sets_at(cell_of(spot.x), cell_of(spot.y)) <= @now
}

pub fn Batter.is_done(self) -> Bool {
  claim if result {
    every spot: Spot { @is_set(spot) }
  }

  // Nobody waits for a cake whose time is up.
  claim if @now >= @done_at { result }

  @now == @done_at
}

// Whether this is the same pour as `earlier`, and has baked for at least as long.
pub spec fn Batter.follows(self, earlier: Batter) -> Bool {
  @sets_at == earlier.sets_at
    and @patch == earlier.patch
    and @done_at == earlier.done_at
    and @now >= earlier.now
}

pub fn Batter.bake(edit self, milliseconds: u32) {
  claim identical(self, Batter { ..old self, now: min(old @now + milliseconds, @done_at) })

  // Batter that has set stays set.
  claim every spot: Spot {
    if (old self).is_set(spot) { @is_set(spot) }
  }

  @now += min(Int(milliseconds), @done_at - @now)
}

// Whether there's soft batter at every point of the way, which goes across and then up or down.
pub spec fn Batter.is_open_between(self, from: Spot, to: Spot) -> Bool {
  every spot: Spot {
    is_across = spot.y == from.y and min(from.x, to.x) <= spot.x <= max(from.x, to.x)
    is_along = spot.x == to.x and min(from.y, to.y) <= spot.y <= max(from.y, to.y)
    if is_across or is_along { not @is_set(spot) }
  }
}

// Where something ends up if it tries to move. It slides along set batter that's in its way.
pub fn Batter.travel(self, from: Spot, dx: Stride, dy: Stride) -> Spot {
  claim if @is_set(from) { result == from } else { @is_open_between(from, result) }
  claim result.x == from.x or result.x == from.x + dx
  claim result.y == from.y or result.y == from.y + dy

  // Only set batter holds anything back.
  claim every to: Spot {
    if to.x == from.x + dx and to.y == from.y + dy and @is_open_between(from, to) { result == to }
  }

  if @is_set(from) { return from }
  across = @soft_spot(from.x + dx, from.y) else from
  @soft_spot(across.x, across.y + dy) else across
}

fn Batter.soft_spot(self, x: Int, y: Int) -> Spot? {
  spot = Spot { x: try Coordinate.of(x), y: try Coordinate.of(y) }
  if @is_set(spot) { none } else { spot }
}
