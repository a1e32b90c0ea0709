// Gives the player a fair chance, whichever slice turns out to be the favorite's.
import random { Rng }
import ../rules/batter { Batter, cells_across }
import ../rules/slices { Cutting }
import ../rules/spot { Spot, cake_radius }
import ./heat { cell_center, pour }
import ./recipes { Recipe }
import ./skewer { random_patch }

// A spot this far from the cuts is clear of the knife. It's about a bean's length.
pub const knife_margin = cake_radius / 10

// The last glimpse comes halfway through, so every route has to stay open for a while after that.
// Most pours pass.
pub fn pour_fairly(recipe: Recipe, has_skewer: Bool, edit rng: Rng) -> Batter {
  loop {
    patch = if has_skewer { some(random_patch(recipe.seconds, edit rng)) } else { none }
    batter = pour(recipe.tin, recipe.veins, recipe.seconds, edit rng, patch: patch)
    if reaches_every_slice(batter, recipe.cutting, batter.done_at * 6 / 10) { return batter }
  }
}

// Whether one pool still reaches into every slice at this time, well clear of the cuts.
fn reaches_every_slice(batter: Batter, cutting: Cutting, time: Int) -> Bool {
  var is_visited = List.filled(cells_across * cells_across, false)
  for row in 0..cells_across {
    for column in 0..cells_across {
      if batter.cell_sets_at(column, row) <= time { continue }
      roomy = pool_from(batter, time, column, row, edit is_visited)
        .filter(spot => cutting.clearance(spot) >= knife_margin)
      if Set.of(roomy.map(spot => cutting.slice_at(spot))).size == cutting.count { return true }
    }
  }

  false
}

// The edge of the grid is outside the tin, so the search never runs off it.
fn pool_from(
  batter: Batter,
  time: Int,
  column: Int,
  row: Int,
  edit is_visited: [Bool],
) -> List<Spot> {
  var pool = List<Spot>(), waiting: List<(Int, Int)> = [(column, row)]
  while waiting.pop() is some((x, y)) {
    if is_visited[y * cells_across + x] or batter.cell_sets_at(x, y) <= time { continue }
    is_visited[y * cells_across + x] = true
    pool.push(cell_center(F64(x), F64(y)).spot())
    waiting.extend([(x - 1, y), (x + 1, y), (x, y - 1), (x, y + 1)])
  }

  pool
}
