import test_tabs { TestColor, wait }
import ../oven/heat { cell_center }
import ../oven/recipes { Recipe }
import ../oven/vector { Vector }
import ../rules/batter { Batter, cells_across }
import ../support/choosing_cakes { poured_cake }
import ../support/playing { start_baking }
import ../support/reading_pictures { color_at, colors_at }
import ../support/reading_words { clock }

with test_tabs

// The middles of the cells that are `depth` away from the crust's edge, on its set or soft side.
fn beside_the_edge(batter: Batter, is_set: Bool, depth: Int) -> List<Vector> {
  var points = List<Vector>()
  for row in 2..cells_across - 2 {
    for column in 2..cells_across - 2 {
      if is_all(batter, column, row, depth - 1, is_set)
          and not is_all(batter, column, row, depth, is_set) {
        points.push(cell_center(F64(column), F64(row)))
      }
    }
  }

  points
}

fn is_all(batter: Batter, column: Int, row: Int, reach: Int, is_set: Bool) -> Bool {
  every y in row - reach..=row + reach {
    every x in column - reach..=column + reach {
      (batter.cell_sets_at(x, y) <= batter.now) == is_set
    }
  }
}

fn is_darker_than_batter(color: TestColor) -> Bool { color.r < 228 }

test "the cake browns from the tin inward" {
  set_time_limit(3m)
  tab = start_baking("Plain Sponge")
  (edge, middle) = (Vector { y: -0.88 }, Vector { y: -0.06 })
  wait(1s)
  expect color_at(tab, edge).r > 235
  wait(25s)
  expect color_at(tab, edge).r < 220 and color_at(tab, middle).r > 235
}

test "the painted crust ends where the rules' crust does" {
  set_time_limit(3m)
  recipe = each(Recipe.brioche, Recipe.roscon)
  tab = start_baking(recipe.title)
  var batter = copy poured_cake(tab, recipe).cake.batter
  wait(20s)
  tab.click("Pause")
  batter.bake(u32(clock(tab)))

  // The crust has a dark outline, which would spill onto the first soft cells.
  (set, soft) = (beside_the_edge(batter, true, 1), beside_the_edge(batter, false, 2))
  expect set.size > 300 and soft.size > 300

  // Fruit, streaks and the cuts hide a few of the points.
  expect colors_at(tab, set).count(is_darker_than_batter) > set.size * 9 / 10
  expect colors_at(tab, soft).count(is_darker_than_batter) < soft.size / 10
}
