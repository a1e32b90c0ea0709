// Joins the holiday to the oven: which cake a night has, and what serving it is worth.
import ./oven/bake { Bake }
import ./oven/recipes { Party, Recipe }
import ./rules/family { Guest }
import ./rules/holiday { Find, Holiday }
import ./stars { stars_for }

pub fn recipe_for(night: Int) -> Recipe {
  require night >= 1

  Recipe.all.get(night - 1) else if night % 2 == 1 { :pandoro } else { :kugelhopf }
}

// A chimney stands where the skewer would go.
pub fn has_skewer(night: Int) -> Bool { night >= 2 and recipe_for(night).tin.chimney == 0.0 }

pub fn pour_next_night(holiday: Holiday, favorite: Guest, seed: Int) -> Bake {
  require not holiday.is_crowned(favorite)
  claim result.recipe == recipe_for(holiday.next_night()) and result.favorite == favorite
  claim if holiday.last_finder() is some(finder) { result.cake.plan.line[0] == finder }

  night = holiday.next_night()
  party = Party {
    recipe: recipe_for(night),
    favorite,
    seating: :drawn(holiday.last_finder()),
    has_skewer: has_skewer(night),
  }

  Bake(party, seed)
}

// There's none until the cake is done.
fn find_in(bake: Bake) -> Find? {
  servings = try bake.cake.serve()
  Find { guest: servings[bake.cake.lucky_place()].guest, stars: stars_for(bake).size }
}

pub fn serve_night(edit holiday: Holiday, night: Int, bake: Bake) {
  require bake.cake.batter.is_done()
  claim succeeds == (old holiday).awaits(night, bake.seed)
  claim holiday.follows(old holiday)

  // Whoever is handed the slice that holds the bean's center is crowned, and nobody else is.
  spec plan = bake.cake.plan
  claim every guest: Guest {
    has_bean = any place in 0..plan.line.size {
      plan.line[place] == guest and plan.cutting.holds(plan.slice_for(place), bake.cake.bean)
    }

    holiday.is_crowned(guest) == ((old holiday).is_crowned(guest) or (succeeds and has_bean))
  }

  claim holiday.stars() == (old holiday).stars() + (if succeeds { stars_for(bake).size } else { 0 })

  holiday.end_night(night, bake.seed, find_in(bake))
}
