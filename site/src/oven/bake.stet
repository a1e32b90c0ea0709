// One cake's time in the oven, with everything that moves in it.
import math { tau }
import random { Rng }
import ../rules/cake { Cake }
import ./currents { Currents }
import ./firmness { stride }
import ./heat { pour }
import ./recipes { Recipe }
import ./swimmer { Swimmer, nudge_from_crust }
import ./vector { Vector, position_of, toward }

// In a step this short, even the fastest thing moves less than a cell.
const longest_step = 20

pub type Bake {
  pub readonly recipe: Recipe,
  pub readonly cake: Cake,
  pub readonly currents: Currents,
  pub readonly swimmer: Swimmer,
  rng: Rng,
}

pub fn Bake.new(recipe: Recipe, seed: Int) -> Bake {
  var rng = random.new(seed)
  plan = recipe.random_plan(edit rng)
  batter = pour(recipe.tin, recipe.veins, recipe.seconds, edit rng)
  currents = Currents(recipe.current, edit rng)
  angle = rng.float() * tau

  // No tin has metal this far from its middle.
  cake = Cake(plan, batter, (toward(angle) * 0.36).spot())
  Bake { recipe, cake, currents, swimmer: Swimmer(angle + tau / 4.0), rng }
}

pub fn Bake.bean(self) -> Vector { position_of(@cake.bean) }

pub fn Bake.wriggle(edit self, heading: Vector) {
  if not @cake.is_bean_set() { _ = @swimmer.wriggle(heading) }
}

pub fn Bake.advance(edit self, milliseconds: Int, heading: Vector) {
  for done in 0..milliseconds by longest_step {
    @step(min(longest_step, milliseconds - done), heading)
  }
}

fn Bake.step(edit self, milliseconds: Int, heading: Vector) {
  seconds = F64(milliseconds) / 1000.0
  @currents.advance(seconds)
  if not @cake.is_bean_set() { @move_bean(heading, seconds) }
  @cake.bake(u32(milliseconds))
}

fn Bake.move_bean(edit self, heading: Vector, seconds: F64) {
  position = @bean()
  @swimmer.swim(heading, @cake.batter, position, seconds)
  drift = @currents.flow_at(@cake.batter, position) + nudge_from_crust(@cake.batter, position)
  distance = (@swimmer.velocity + drift) * seconds
  @cake.move_bean(stride(distance.x), stride(distance.y))
}
