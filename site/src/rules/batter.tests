// `sets_at` gives the time for the cell in each column and row.
pub fn batter_of(patch: Patch? = none, sets_at: fn(Int, Int) -> Int) -> Batter {
  times = List.filled_by(cells_across * cells_across, cell => {
    sets_at(cell % cells_across, cell / cells_across)
  })

  Batter(times, patch: patch)
}

// Everything sets after nine seconds, but for a wall one cell thick, just right of the middle,
// which sets after one.
pub fn walled_batter() -> Batter {
  batter_of((column, _) => if column == 65 { 1000 } else { 9000 })
}

test "a route is open until the moment that it sets" {
  var batter = walled_batter()
  from = Spot { x: 900 }
  batter.bake(999)
  expect batter.travel(from, 200, 50) == Spot { x: 1100, y: 50 }
  batter.bake(1)
  expect batter.travel(from, 200, 50) == Spot { x: 900, y: 50 }
}

test "nothing gets past the thinnest wall" (strides: List<(Stride, Stride)>) {
  var batter = walled_batter(), spot = Spot { x: 999 }
  batter.bake(1000)
  for (dx, dy) in strides {
    spot = batter.travel(spot, dx, dy)
    expect spot.x < 1000
  }
}

test "something that's caught in set batter can't leave it" {
  var batter = walled_batter()
  batter.bake(1000)
  expect batter.travel(Spot { x: 1000 }, -1, 0) == Spot { x: 1000 }
}

test "nothing leaves the grid" {
  corner = Spot { x: reach - 1, y: -reach }
  expect walled_batter().travel(corner, 1, -1) == corner
}

test "the batter is done when its last cell sets" {
  var batter = walled_batter()
  batter.bake(8999)
  expect not batter.is_done() and not batter.is_set(Spot {})
  batter.bake(5000)
  expect batter.is_done() and batter.is_set(Spot {}) and batter.now == 9000
}
