// The state of the game, and what the player can do to it.
import ./controls
import ./feast { Feast }
import ./oven/bake { Bake }
import ./oven/marbling { Marbling }
import ./oven/recipes { Recipe }
import ./progress
import ./stars { stars_for }

// Once the bean is baked in there's nothing left to do, so the rest goes by this much faster.
const hurry = 10

pub type Scene = kitchen | oven | paused | serving(Feast)

pub var scene = Scene.kitchen
pub var bake = first_bake()
pub var marbling = Marbling(@bake)

var wants_help = false

pub live is_swimming = @scene == :oven and not @bake.cake.is_bean_set()

// The favorite's slice is marked only once the glimpses have given it away.
pub live marked_slice = if @bake.cake.glimpses_seen() == @bake.cake.plan.glimpses()
    and (@wants_help or @bake.recipe.is_guided()) {
  some(@bake.favorite_slice())
} else {
  none
}

fn new_bake(recipe: Recipe) -> Bake { Bake(recipe, Random.below(1_000_000_000)) }

// This has a name so that the claims in app.stet can tell it from a cake that's poured later.
pub fn first_bake() -> Bake { new_bake(:sponge) }

// Pours a fresh cake, and waits in the kitchen.
pub fn choose(recipe: Recipe) {
  @bake = new_bake(recipe)
  @marbling = Marbling(@bake)
  @wants_help = false
  @scene = :kitchen
}

pub fn start() {
  @scene = :oven
  Window.focus("cake")
}

pub fn pause() {
  if @is_swimming { @scene = :paused }
}

pub fn resume() {
  if @scene == :paused { start() }
}

pub fn bake_again() {
  choose(@bake.recipe)
  start()
}

pub fn serve() {
  feast = Feast.of(@bake.cake) else return
  progress.record(@bake.recipe, stars_for(@bake).size)
  @scene = :serving(feast)
}

pub fn skip_serving() {
  if edit @scene is :serving(feast) { feast.skip() }
}

pub fn ask_for_help() { @wants_help = true }

pub fn wriggle() {
  if @is_swimming { @bake.wriggle(controls.steering()) }
}

pub fn pass_time(milliseconds: Int) {
  match edit @scene {
    :kitchen => @marbling.advance(@bake, F64(milliseconds) / 1000.0)
    :oven => bake_for(if @is_swimming { milliseconds } else { hurry * milliseconds })
    :serving(feast) => feast.advance(F64(milliseconds) / 1000.0)
    :paused => return
  }
}

fn bake_for(milliseconds: Int) {
  @bake.advance(milliseconds, controls.steering())
  @marbling.advance(@bake, F64(milliseconds) / 1000.0)
}
