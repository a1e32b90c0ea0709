import random
import ./batter { batter_of, walled_batter }
import ./spot { reach }

// Every cell is soft, but for those that are picked.
fn batter_set_at(is_set: fn(Int, Int) -> Bool) -> Batter {
  batter_of((column, row) => if is_set(column, row) { 0 } else { 9000 })
}

test "there's a way across a wall until the moment that it sets" {
  var batter = walled_batter()
  (left, right) = (Spot { x: 999 }, Spot { x: 2000 })
  batter.bake(999)
  expect way_between(batter, left, right) is not none
  batter.bake(1)
  expect way_between(batter, left, right) is none and way_between(batter, right, left) is none
  expect way_between(batter, Spot { x: 1000 }, Spot { x: 1001 }) is none
}

test "a way goes round a wall by its one gap, however far off that is" {
  batter = batter_set_at((column, row) => column == 65 and row != 127)
  way = way_between(batter, Spot {}, Spot { x: 2000 }) else panic("there's a gap")
  expect way.any(spot => cell_at(spot) == (65, 127))
}

test "no way slips between cells that touch at their corners" {
  batter = batter_set_at((column, row) => column == row)
  expect way_between(batter, Spot { x: -1 }, Spot { y: -1 }) is none
}

// The slow model spreads from one cell to its soft neighbors, until nothing changes.
fn spread_from(batter: Batter, start: (Int, Int)) -> Set<(Int, Int)> {
  var pool = Set<(Int, Int)>()
  loop {
    before = pool.size
    for x in 60..68 {
      for y in 60..68 {
        is_fed = (x, y) == start
          or [(x - 1, y), (x + 1, y), (x, y - 1), (x, y + 1)].any(beside => pool.has(beside))
        if is_fed and batter.cell_sets_at(x, y) > 0 { pool.add((x, y)) }
      }
    }

    if pool.size == before { return pool }
  }
}

test "in a maze, there's a way to just the cells that a plain model reaches" (seed: Int) {
  var rng = random.new(seed)
  batter = batter_set_at((x, y) => not (60 <= x < 68 and 60 <= y < 68) or rng.chance(0.3))
  from = Spot { x: rng.below(8000) - 4000, y: rng.below(8000) - 4000 }
  pool = spread_from(batter, cell_at(from))
  for x in 60..68 {
    for y in 60..68 {
      to = Spot { x: x * 1000 + rng.below(1000) - reach, y: y * 1000 + rng.below(1000) - reach }
      expect (way_between(batter, from, to) is not none) == pool.has((x, y))
    }
  }
}
