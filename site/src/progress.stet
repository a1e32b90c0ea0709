// The most stars that each cake has won, which the browser keeps between visits.
import json { Json }
import storage
import ./oven/recipes { Recipe }

type StarCount = Int where 0 <= it <= 3

// The key is a recipe's name.
data Progress { best: Map<Text, StarCount> = Map() }
Progress is Json

live saved = storage.slot("bean-in-the-batter", Progress {}, shows_notice: false)
pub live is_unsaved = @saved.has_failed

pub fn best_stars(recipe: Recipe) -> Int { @saved.value.best.get(recipe.name) else 0 }

pub fn record(recipe: Recipe, stars: Int) {
  if stars <= best_stars(recipe) { return }
  @saved.change(it => it.best[recipe.name] = max(stars, it.best.get(recipe.name) else 0))
}
