// The state of the game, and what the player can do to it.
import ./controls
import ./oven/bake { Bake }
import ./oven/marbling { Marbling }
import ./oven/recipes { Recipe }

pub var bake = new_bake(:sponge)
pub var marbling = Marbling(@bake)

fn new_bake(recipe: Recipe) -> Bake { Bake(recipe, Random.below(1_000_000_000)) }

pub fn wriggle() { @bake.wriggle(controls.heading_from(@bake.bean())) }

pub fn pass_time(milliseconds: Int) {
  @bake.advance(milliseconds, controls.heading_from(@bake.bean()))
  @marbling.advance(@bake, F64(milliseconds) / 1000.0)
}
