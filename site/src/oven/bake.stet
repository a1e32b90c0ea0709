// One cake's time in the oven, with everything that moves in it.
import math { tau }
import random { Rng }
import ../rules/cake { Cake }
import ./currents { Currents }
import ./heat { pour }
import ./recipes { Recipe }
import ./vector { toward }

// In a step this short, even the fastest thing moves less than a cell.
const longest_step = 20

pub type Bake {
  pub readonly recipe: Recipe,
  pub readonly cake: Cake,
  pub readonly currents: Currents,
  rng: Rng,
}

pub fn Bake.new(recipe: Recipe, seed: Int) -> Bake {
  var rng = random.new(seed)
  plan = recipe.random_plan(edit rng)
  batter = pour(recipe.tin, recipe.veins, recipe.seconds, edit rng)
  currents = Currents(recipe.current, edit rng)
  Bake { recipe, cake: Cake(plan, batter, (toward(rng.float() * tau) * 0.3).spot()), currents, rng }
}

pub fn Bake.advance(edit self, milliseconds: Int) {
  for done in 0..milliseconds by longest_step { @step(min(longest_step, milliseconds - done)) }
}

fn Bake.step(edit self, milliseconds: Int) {
  @currents.advance(F64(milliseconds) / 1000.0)
  @cake.bake(u32(milliseconds))
}
