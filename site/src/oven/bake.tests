const still = Vector {}

test "the bean starts in soft batter, clear of the metal" (recipe: Recipe, seed: Int) {
  bake = Bake(recipe, seed)
  expect not bake.cake.is_bean_set() and recipe.tin.depth_at(bake.bean()) > 0.1
}

test "a bean that's left alone drifts, and is nudged ahead of the crust for most of the bake" {
  var bake = Bake(:sponge, each(1, 2, 3))
  start = bake.bean()
  bake.advance(4000, still)
  expect bake.bean().distance_to(start) > 0.05
  bake.advance(41_000, still)
  expect not bake.cake.is_bean_set()
}

test "a bean that presses into the crust is baked in early, and stays there" {
  var bake = Bake(:sponge, each(1, 2, 3))
  for _ in 0..200 { bake.advance(100, bake.bean().with_length(1.0)) }
  expect bake.cake.is_bean_set()
  resting_place = bake.cake.bean
  bake.wriggle(-bake.bean())
  bake.advance(40_000, -bake.bean())
  expect bake.cake.bean == resting_place and bake.cake.batter.is_done()
}

test "a wriggle is a dart ahead, and needs a rest before the next" {
  var swimming = Bake(:sponge, 1), darting = copy swimming, frantic = copy swimming
  darting.wriggle(Vector { x: 1.0 })
  for _ in 0..5 {
    frantic.wriggle(Vector { x: 1.0 })
    frantic.advance(100, Vector { x: 1.0 })
  }

  swimming.advance(500, Vector { x: 1.0 })
  darting.advance(500, Vector { x: 1.0 })
  expect darting.bean().x > swimming.bean().x + 0.08
  expect frantic.bean() == darting.bean()
}
