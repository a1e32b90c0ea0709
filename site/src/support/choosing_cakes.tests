// Gets the page to bake a cake that suits a test, by trying each one that it pours on a copy.
import test_tabs { BrowserTab }
import ../nights { pour_next_night }
import ../oven/bake { Bake, single_cake }
import ../oven/recipes { Recipe }
import ../oven/swimmer { Steering }
import ../oven/vector { Vector }
import ../rules/family { Guest }
import ../rules/plan { Direction, place_of }
import ../stars { is_near_a_cut }
import ./reading_pictures { bearing, canvas }
import ./saved_scores { saved_holiday }

fn seed_of(tab: BrowserTab) -> Int {
  seed = tab.attribute(canvas, "data-seed") else panic("the canvas has no seed")
  seed.to_int() else panic("the seed is {seed}")
}

// A copy of the page's single cake, as it was poured.
pub fn poured_cake(tab: BrowserTab, recipe: Recipe) -> Bake { single_cake(recipe, seed_of(tab)) }

// What's clicked to pour a cake: a recipe in the kitchen, or a favorite on a night's eve.
pub type Choice = single(Recipe) | night(favorite: Guest)

fn pour(tab: BrowserTab, choice: Choice) -> Bake {
  match choice {
    :single(recipe) => {
      tab.click("{recipe.title}, 0 stars")
      poured_cake(tab, recipe)
    }
    :night(favorite) => {
      tab.click(favorite.title)
      pour_next_night(saved_holiday(tab), favorite, seed_of(tab))
    }
  }
}

// Pours cakes until one suits, puts that in the oven, and returns a copy as it was poured.
pub fn bake_one(tab: BrowserTab, choice: Choice, suits: fn(Bake) -> Bool) -> Bake {
  loop {
    bake = pour(tab, choice)
    if suits(bake) {
      tab.click("Into the oven")
      return bake
    }
  }
}

// Whether it's served this way, and its turns differ, and don't add up to nothing or to half a
// circle, where either way looks the same.
pub fn is_plainly_served(bake: Bake, direction: Direction) -> Bool {
  plan = bake.cake.plan
  is_lopsided = 2 * plan.turns.sum(turn => Int(turn)) % plan.cutting.count != 0
  plan.direction == direction and is_lopsided and Set.of(plan.turns).size == plan.turns.size
}

// Whether the bean starts in this guest's slice, and no current takes it out as it swims outward.
pub fn starts_in_slice_of(poured: Bake, finder: Guest) -> Bool {
  (plan, slice) = (poured.cake.plan, poured.cake.bean_slice())
  if plan.line[plan.place_for(slice)] != finder { return false }
  var bake = copy poured
  steering = Steering.to(bearing(F64(slice), plan.line.size) * 0.9)
  bake.wriggle(steering)
  while not bake.cake.is_bean_set() { bake.advance(250, steering) }
  bake.cake.bean_slice() == slice and not is_near_a_cut(bake.cake)
}

// A point by the rim of the slice that this guest will get.
pub fn rim_for(bake: Bake, guest: Guest) -> Vector {
  plan = bake.cake.plan
  bearing(F64(plan.slice_for(place_of(guest, plan.line))), plan.line.size) * 0.9
}
