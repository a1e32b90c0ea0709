import math { tau }
import ./oven/bake { single_cake }
import ./oven/firmness { inward }
import ./oven/recipes { Recipe }
import ./oven/skewer { distance_from, skewered }
import ./oven/swimmer { Steering }
import ./oven/vector { Vector, position_of, toward }
import ./rules/batter { cell_of, cells_across }
import ./rules/spot { Spot }

// A plain player. It takes the shortest way that isn't about to set, and ignores the currents, the
// fruit and the bubbles. It learns its slice only when the last glimpse comes, and where the
// skewer will go only when that's marked.
fn play(take bake: Bake, wants_pearls: Bool) -> List<Star> {
  while not bake.cake.is_bean_set() {
    steering = decide(bake, wants_pearls)
    if steering is :along(_) { bake.wriggle(steering) }
    bake.advance(300, steering)
  }

  stars_for(bake)
}

pub fn decide(bake: Bake, wants_pearls: Bool) -> Steering {
  (cake, cutting) = (bake.cake, bake.recipe.cutting)
  if wants_pearls and not bake.pearls.is_empty() {
    way = route(bake, spot => bake.pearls.any(pearl => position_of(spot).distance_to(pearl) < 0.04))
    if way is some(steering) { return steering }
  }

  if cake.batter.marked_patch() is some(patch) and distance_from(patch, bake.bean()) < 0.05 {
    return :along(bake.bean() - position_of(patch.center))
  }

  if cake.glimpses_seen() != cake.plan.glimpses() {
    return route(bake, spot => sets_at(bake, spot) > cake.batter.done_at * 7 / 10) else :drift
  }

  goal = bake.favorite_slice()
  if cake.bean_slice() == goal and cutting.clearance(cake.bean) > 7500 {
    return :along(-inward(cake.batter, bake.bean()))
  }

  route(bake, spot => cutting.holds(goal, spot) and cutting.clearance(spot) > 9000)
    else route(bake, spot => cutting.holds(goal, spot) and cutting.clearance(spot) > 2000)
    else :drift
}

fn sets_at(bake: Bake, spot: Spot) -> Int {
  (batter, column, row) = (bake.cake.batter, cell_of(spot.x), cell_of(spot.y))
  is_known = batter.marked_patch() is not none or batter.set_patch() is not none
  if is_known { batter.cell_sets_at(column, row) } else { batter.cell_heated_at(column, row) }
}

// A breadth-first search over every other cell. Each place remembers the way to set out for it.
fn route(bake: Bake, is_goal: fn(Spot) -> Bool) -> Steering? {
  var frontier = Deque<(Spot, Spot, Int)>(), seen = List.filled(cells_across * cells_across, false)
  frontier.push_back((bake.cake.bean, bake.cake.bean, 0))
  while frontier.pop_front() is some((spot, waypoint, steps)) {
    if is_goal(spot) {
      return if steps > 6 {
        :along(position_of(waypoint) - bake.bean())
      } else {
        :to(position_of(spot))
      }
    }

    for (dx, dy) in [(1, 0), (-1, 0), (0, 1), (0, -1), (1, 1), (1, -1), (-1, 1), (-1, -1)] {
      next = Spot { x: spot.x + 2000 * dx, y: spot.y + 2000 * dy }
      cell = cell_of(next.y) * cells_across + cell_of(next.x)
      if seen[cell]
          or sets_at(bake, next)
            < bake.cake.batter.now + min(1000 * (steps + 1), 3000 + 100 * steps) {
        continue
      }

      seen[cell] = true
      frontier.push_back((next, if steps < 3 { next } else { waypoint }, steps + 1))
    }
  }

  none
}

test "a plain player crowns the favorite in at least half of each recipe's cakes" {
  set_time_limit(2m)
  recipe = each(Recipe.all)
  expect List
      .filled_by(16, seed => play(single_cake(recipe, seed), false))
      .count(stars => stars.has(:crown))
    >= 8
}

test "three stars can be won with every recipe" {
  set_time_limit(2m)
  recipe = each(Recipe.all)
  seeds = List.filled_by(40, seed => seed)
  expect seeds.any(seed => play(single_cake(recipe, seed), true) == [:crown, :pearls, :clean_cut])
}

test "an idle bean wins by luck alone, and wins nothing in the wrong slice" {
  var wins = 0
  for seed in 0..16 {
    var bake = single_cake(:roscon, seed)
    bake.advance(60_000, :drift)
    servings = bake.cake.serve() else panic("a minute bakes any cake")
    is_crowned = servings.any(serving => serving.has_bean and serving.guest == :odile)
    expect stars_for(bake).is_empty() == not is_crowned
    expect not stars_for(bake).has(:pearls)
    if is_crowned { wins += 1 }
  }

  expect 0 < wins < 8
}

test "a bean within a tenth of a radius of a cut is near the knife" {
  cake = single_cake(:fruitcake, 1).cake
  expect is_near_a_cut(Cake(cake.plan, cake.batter, Spot { x: 30_000, y: 5999 }))
  expect not is_near_a_cut(Cake(cake.plan, cake.batter, Spot { x: 30_000, y: 6000 }))
}

// Holds the pointer in the middle until the last glimpse, and then halfway out in the right slice.
fn wait_in_the_middle(take bake: Bake) -> List<Star> {
  while bake.cake.glimpses_seen() != bake.cake.plan.glimpses() { bake.advance(100, :to(Vector {})) }
  angle = tau * F64(bake.favorite_slice()) / F64(bake.recipe.cutting.count)
  while not bake.cake.is_bean_set() { bake.advance(100, :to(toward(angle) * 0.5)) }
  stars_for(bake)
}

fn wins_in_60(play_one: fn(Int) -> List<Star>) -> Int {
  List.filled_by(60, play_one).count(stars => stars.has(:crown))
}

test "waiting in the middle seldom wins a Pandoro that has a skewer" {
  set_time_limit(2m)
  expect wins_in_60(seed => wait_in_the_middle(single_cake(:pandoro, seed))) == 56
  expect wins_in_60(seed => wait_in_the_middle(skewered(:pandoro, seed))) <= 24
}

test "steering round the crust and the patch wins at least half of the skewered cakes" {
  set_time_limit(2m)
  recipe = each(Recipe.brioche, Recipe.fruitcake, Recipe.pandoro)
  expect wins_in_60(seed => play(skewered(recipe, seed), false)) >= 30
}

test "three stars can be won in each cake that has a skewer" {
  set_time_limit(2m)
  recipe = each(Recipe.brioche, Recipe.fruitcake, Recipe.pandoro)
  seeds = List.filled_by(40, seed => seed)
  expect seeds.any(seed => play(skewered(recipe, seed), true) == [:crown, :pearls, :clean_cut])
}
