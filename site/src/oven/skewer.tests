import ../rules/batter { Batter, batter_of, cells_across }
import ./bake { Bake, single_cake, with_bean_at, with_bubble_ride }
import ./bubbles { Bubble }
import ./firmness { inward, runniness }
import ./heat { cell_center }
import ./pearls { pearl_radius }
import ./recipes { Party, Recipe }

pub fn skewered(recipe: Recipe, seed: Int) -> Bake {
  party = Party { recipe, favorite: recipe.favorite, seating: :drawn(none), has_skewer: true }
  Bake(party, seed)
}

pub fn patch_of(bake: Bake) -> Patch { bake.cake.batter.patch else panic("there's no skewer") }

fn after(take batter: Batter, milliseconds: Int) -> Batter {
  batter.bake(u32(milliseconds))
  batter
}

test "a patch is marked for three seconds, and sets between three and four tenths through" {
  set_time_limit(2m)
  (recipe, earliest, latest, done_at) = each(
    (Recipe.brioche, 18_000, 24_000, 60_000),
    (Recipe.fruitcake, 18_000, 24_000, 60_000),
    (Recipe.pandoro, 16_500, 22_000, 55_000),
  )

  bakes = List.filled_by(30, seed => skewered(recipe, seed))
  expect Set.of(bakes.map(bake => patch_of(bake).center)).size == 30
  for bake in bakes {
    (batter, patch) = (bake.cake.batter, patch_of(bake))
    expect earliest <= patch.sets_at <= latest and batter.done_at == done_at
    moments = [-3001, -3000, -1, 0].map(wait => after(batter, patch.sets_at + wait))
    expect moments.map(moment => moment.marked_patch() == patch) == [false, true, true, false]
    expect moments.map(moment => moment.is_set(Vector {}.spot())) == [false, false, false, true]
    center = position_of(patch.center)
    expect bake.pearls.size == 5
    expect bake.pearls.all(pearl => pearl.distance_to(center) > 0.15 + pearl_radius)
  }
}

test "the patch is round, three tenths of a radius across, and hurries no other cell" {
  bake = skewered(each(Recipe.brioche, Recipe.pandoro), each(1, 2, 3))
  (batter, patch) = (bake.cake.batter, patch_of(bake))
  for row in 0..cells_across {
    for column in 0..cells_across {
      distance = cell_center(F64(column), F64(row)).distance_to(position_of(patch.center))
      sets_at = batter.cell_sets_at(column, row)
      if distance < 0.1499 { expect sets_at <= patch.sets_at }
      if distance > 0.1501 { expect sets_at == batter.cell_heated_at(column, row) }
    }
  }
}

// A Pandoro a millisecond before its skewer, with the bean this far from the patch's center.
fn just_before(seed: Int, distance: F64) -> Bake {
  var bake = skewered(:pandoro, seed)
  patch = copy patch_of(bake)
  bake.advance(patch.sets_at - 1, :to(Vector { x: 0.25 }))
  center = position_of(patch.center)
  with_bean_at(bake, center - center.with_length(distance))
}

test "a bean in the patch is baked in where it is, even on a bubble" {
  var bake = just_before(each(1, 2, 3), each(0.0, 0.135))
  if each(false, true) { bake = with_bubble_ride(bake) }
  start = bake.bean()
  expect not bake.cake.is_bean_set()
  bake.advance(1, :drift)
  caught_at = bake.cake.bean
  expect bake.cake.is_bean_set() and bake.bean().distance_to(start) < 0.001
  expect bake.history.last()?.event == :baked_in
  bake.advance(55_000, :along(Vector { x: 1.0 }))
  expect bake.cake.bean == caught_at and bake.cake.batter.is_done()
}

test "a bean just outside the patch swims on, and can't get in" {
  var bake = just_before(each(1, 2, 3), 0.165)
  (center, start) = (position_of(patch_of(bake).center), bake.bean())
  bake.advance(1, :drift)
  expect bake.bean().distance_to(start) < 0.001
  for _ in 0..150 {
    bake.wriggle(:to(center))
    bake.advance(20, :to(center))
    expect not bake.cake.is_bean_set() and bake.bean().distance_to(center) > 0.138
  }

  bake.advance(1000, :along(bake.bean() - center))
  expect bake.bean().distance_to(center) > 0.18
}

test "the batter flows and feels as if there were no patch, until that has set" {
  bake = skewered(:pandoro, each(1, 2))
  patch = patch_of(bake)
  plain = batter_of((column, row) => bake.cake.batter.cell_heated_at(column, row))
  (before, plain_before) =
    (after(bake.cake.batter, patch.sets_at - 1), after(plain, patch.sets_at - 1))
  set = after(before, 1)
  for step in 0..24 {
    outward = toward(tau * F64(step) / 24.0)
    for distance in [0.05, 0.13, 0.17] {
      point = position_of(patch.center) + outward * distance
      expect bake.currents.flow_at(before, point) == bake.currents.flow_at(plain_before, point)
      expect inward(before, point) == inward(plain_before, point)
      expect runniness(set, point) < 0.1
      if distance < 0.15 { expect bake.currents.flow_at(set, point) == Vector {} }
    }
  }
}

test "a bubble pops as it reaches the patch, but not in the middle of a cake that has none" {
  bake = skewered(:pandoro, 1)
  center = position_of(patch_of(bake).center)
  expect Bubble { spot: (center + Vector { x: 0.14 }).spot() }.is_spent(bake.cake.batter)
  expect not Bubble { spot: (center + Vector { x: 0.16 }).spot() }.is_spent(bake.cake.batter)
  expect not Bubble { spot: center.spot() }.is_spent(single_cake(:pandoro, 1).cake.batter)
}

test "a bean can double back into a patch that's only marked, but not into or out of a set one" {
  var leaving = skewered(:pandoro, 1)
  patch = copy patch_of(leaving)
  leaving.advance(patch.sets_at - 2500, :to(position_of(patch.center)))
  var staying = copy leaving
  leaving.advance(2499, :to(Vector { x: 0.3 }))
  place = leaving.cake.place_back() else panic("the patch is still soft")
  expect distance_from(patch, position_of(place)) < 0.0
  leaving.advance(1, :drift)
  expect not leaving.cake.is_bean_set() and leaving.cake.place_back() is none

  staying.advance(2500, :to(position_of(patch.center)))
  caught_at = staying.cake.bean
  staying.double_back()
  expect staying.cake.is_bean_set() and staying.cake.bean == caught_at
}
