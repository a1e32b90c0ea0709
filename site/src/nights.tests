import random
import ./emblems { emblem_of }
import ./oven/bake { baked_with_bean_at, single_cake }
import ./oven/vector { toward }
import ./paint/wedges { slice_angle }
import ./rules/holiday { holiday_of }
import ./rules/plan { Plan }

test "the six cakes come in order, and then the Pandoro and the Kugelhopf take turns" {
  expect List.filled_by(12, night => recipe_for(night + 1).name).join(" ")
    == "sponge brioche fruitcake roscon pandoro kugelhopf pandoro kugelhopf pandoro kugelhopf pandoro kugelhopf"
}

// Night 2's cake for Juno, with a plan that the test has worked through by hand. A bake draws its
// plan before anything else, so a seed can be tried without pouring.
fn brioche_with_known_plan(holiday: Holiday) -> Bake {
  line: List<Guest> = [:papa, :mama, :juno, :pip, :grandpa]
  plan = Plan { cutting: :fifths, line, direction: :clockwise, turns: [1] }
  party = Party { recipe: :brioche, favorite: :juno, seating: :drawn(:papa), has_skewer: true }
  for seed in 0..100_000 {
    var rng = random.new(seed)
    if party.random_plan(edit rng) == plan { return pour_next_night(holiday, :juno, seed) }
  }

  panic("that plan is never drawn")
}

test "whoever finds the bean is crowned and leads the next line, but only Juno wins stars" {
  (slice, finder, crowned, stars) =
    each((1, Guest.juno, "papa juno", 4), (2, Guest.pip, "pip papa", 2), (4, Guest.papa, "papa", 2))

  var holiday = holiday_of([:papa], stars: [2])
  poured = brioche_with_known_plan(holiday)
  bake = baked_with_bean_at(poured, toward(slice_angle(:fifths, slice)) * 0.5)
  servings = bake.cake.serve() else panic("it's baked")
  expect servings.map(serving => "{serving.guest.title} {emblem_of(serving.slice).title}")
    == ["Papa Tree", "Mama Star", "Juno Moon", "Pip Heart", "Grandpa Bell"]

  holiday.spend_night(copy holiday, bake.seed)
  serve_night(edit holiday, 2, bake)
  expect Guest.all.filter(guest => holiday.is_crowned(guest)).map(guest => guest.name).join(" ")
    == crowned
  expect holiday.stars() == stars and holiday.crowned_on(:papa) == 1
  expect pour_next_night(holiday, :nana, 1).cake.plan.line[0] == finder
}

test "after a cake that was left, nobody leads the line" {
  firsts = List.filled_by(12, seed => {
    pour_next_night(holiday_of([:papa, none]), :juno, seed).cake.plan.line[0]
  })

  expect Set.of(firsts).size >= 4
}

test "nights 2, 3, 5, 7, 9 and 11 have a skewer, and no other night or single cake does" {
  finders: List<Guest?> = [
    none, none, none, none, :pip, :nana, :grandpa, :mama, :papa, :odile, :bruno,
  ]
  nights = List.filled_by(12, spent => spent + 1).filter(night => {
    pour_next_night(holiday_of(finders[..night - 1]), :juno, night).cake.batter.patch is not none
  })

  expect nights == [2, 3, 5, 7, 9, 11]
  expect Recipe.all.all(recipe => single_cake(recipe, 1).cake.batter.patch is none)
}
