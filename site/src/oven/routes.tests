import random
import ../rules/batter { Patch, batter_of }
import ./bake { single_cake }
import ./recipes { Party }
import ./skewer { skewered }

// A round cake with a wall down its middle, which sets after a second.
fn halved_batter() -> Batter {
  batter_of((column, row) => {
    point = cell_center(F64(column), F64(row))
    if point.length() > 1.0 { 0 } else if column == 64 { 1000 } else { 9000 }
  })
}

test "a cake that's split in two is unfair, even though every slice is still soft" {
  expect reaches_every_slice(halved_batter(), :quarters, 999)
  expect not reaches_every_slice(halved_batter(), :quarters, 1000)
}

fn is_fair(batter: Batter, recipe: Recipe) -> Bool {
  reaches_every_slice(batter, recipe.cutting, 600 * recipe.seconds)
}

test "an unfair pour never goes into the oven" {
  (recipe, seed) = each((Recipe.roscon, 0), (Recipe.pandoro, 1), (Recipe.pandoro, 10))

  // With these seeds, the first pour is unfair.
  var rng = random.new(seed)
  _ = Party.single(recipe).random_plan(edit rng)
  expect not is_fair(pour(recipe.tin, recipe.veins, recipe.seconds, edit rng), recipe)
  expect is_fair(single_cake(recipe, seed).cake.batter, recipe)
}

// Four soft lanes that meet only in the middle.
fn crossroads(patch: Patch?) -> Batter {
  batter_of(patch: patch, (column, row) => {
    point = cell_center(F64(column), F64(row))
    if point.length() < 1.0 and min(point.x.abs(), point.y.abs()) < 0.05 { 9000 } else { 0 }
  })
}

test "a cake is unfair if its patch cuts it into pools" {
  expect reaches_every_slice(crossroads(none), :quarters, 5400)
  expect not reaches_every_slice(
    crossroads(Patch { center: Spot {}, sets_at: 3000 }),
    :quarters,
    5400,
  )
}

test "a cake that goes into the oven is fair with its patch in it" {
  recipe = each(Recipe.brioche, Recipe.fruitcake, Recipe.pandoro)
  expect every seed in 0..10 { is_fair(skewered(recipe, seed).cake.batter, recipe) }
}
