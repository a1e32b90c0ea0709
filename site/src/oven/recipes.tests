import random

test "every guest is in line once, and the favorite is one of them" (recipe: Recipe, seed: Int) {
  var rng = random.new(seed)
  plan = recipe.random_plan(edit rng)
  expect Set.of(plan.line).size == recipe.cutting.count
  expect plan.line.has(recipe.favorite)
  expect plan.turns.size == recipe.turns and plan.turns.all(turn => 1 <= turn.abs() <= 3)
}
