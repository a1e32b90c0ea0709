// A bake is worth up to three stars, and none unless the favorite is crowned.
import ./oven/bake { Bake }
import ./oven/pearls { pearl_count }
import ./oven/routes { knife_margin }
import ./rules/cake { Cake }

pub table Star | title: Str {
  crown        | "Crown your favorite"
  pearls       | "Gather every pearl"
  clean_cut    | "Stay clear of the knife"
}

pub fn is_near_a_cut(cake: Cake) -> Bool { cake.plan.cutting.clearance(cake.bean) < knife_margin }

pub fn stars_for(bake: Bake) -> List<Star> {
  claim if bake.cake.serve() is some(servings) {
    every serving in servings {
      if serving.has_bean {
        if serving.guest == bake.favorite { result.has(:crown) } else { result.is_empty() }
      }
    }
  }

  claim result.has(:pearls) == (result.has(:crown) and bake.pearls.is_empty())
  claim result.has(:clean_cut) == (result.has(:crown) and not is_near_a_cut(bake.cake))

  // The stars are counted for the saved score, so none may be there twice.
  claim every star: Star { result.count(won => won == star) <= 1 }

  if bake.cake.bean_slice() != bake.favorite_slice() { return [] }
  Star.all.filter(star => match star {
    :crown => true
    :pearls => bake.pearls_gathered() == pearl_count
    :clean_cut => not is_near_a_cut(bake.cake)
  })
}
