// The state of the game, and what the player can do to it.
import widgets/dialog
import ./feast { Feast }
import ./held
import ./nights { pour_next_night }
import ./outcome { Occasion, Outcome, outcome_of }
import ./oven/bake { Bake }
import ./oven/marbling { Marbling }
import ./oven/recipes { Party, Recipe }
import ./oven/skewer { skewer_stroke }
import ./rules/batter { patch_warning }
import ./rules/family { Guest }
import ./rules/holiday { Holiday, MovedOn }
import ./saves
import ./stars { stars_for }

// Once the bean is baked in there's nothing left to do, so the rest goes by this much faster.
const hurry = 10

// The eve comes before each night's oven, and the finale ends the holiday.
pub type Scene =
  | kitchen
  | eve(Holiday)
  | oven(Occasion)
  | paused(Occasion)
  | serving(Feast, Occasion, Outcome)
  | finale(Holiday, seconds: F64)

pub var scene = Scene.kitchen
pub var bake = first_bake()
pub var marbling = Marbling(@bake)
var wants_help = false

pub live is_paused = @scene is :paused(_)
pub live is_swimming = @scene is :oven(_) and not @bake.cake.is_bean_set()

// Where doubling back would put the bean, if it can.
pub live place_back = @bake.cake.place_back()

// The favorite's slice is marked only once the glimpses have given it away.
pub live marked_slice = if @bake.cake.glimpses_seen() == @bake.cake.plan.glimpses()
    and (@wants_help or @bake.recipe.is_guided()) {
  some(@bake.favorite_slice())
} else {
  none
}

fn new_seed() -> Int { Random.below(1_000_000_000) }

fn new_bake(recipe: Recipe) -> Bake { Bake(Party.single(recipe), new_seed()) }

// This has a name so that the claims in app.stet can tell it from a cake that's poured later.
pub fn first_bake() -> Bake { new_bake(:sponge) }

fn set_out(take fresh: Bake) {
  @bake = fresh
  @marbling = Marbling(@bake)
  @wants_help = false
}

// Pours a fresh single cake, and waits in the kitchen.
pub fn choose(recipe: Recipe) {
  set_out(new_bake(recipe))
  @scene = :kitchen
}

// Pours the next night's cake, for the guest who's wished for unless they've been crowned. If there
// is no next night, it shows how the holiday ended.
pub fn open_holiday(wish: Guest) {
  saves.read_holiday_again()
  latest = saves.latest_holiday
  if latest.is_over() {
    @scene = :finale(latest, 0.0)
    return
  }

  favorite = if latest.is_crowned(wish) { latest.uncrowned()[0] } else { wish }
  set_out(pour_next_night(latest, favorite, new_seed()))
  @scene = :eve(latest)
}

task follow_other_tabs {
  restart on saves.latest_holiday

  if @scene is :eve(shown) | :finale(shown, _) and shown != saves.latest_holiday {
    open_holiday(@bake.favorite)
  }
}

fn run_oven(take occasion: Occasion) {
  @scene = :oven(occasion)
  Window.focus("cake")
}

pub fn start_single() { run_oven(:single) }

pub fn start_night() {
  :eve(shown) = @scene else return
  saves.spend_night(shown, @bake.seed) catch MovedOn(_) { return open_holiday(@bake.favorite) }
  run_oven(:night(shown))
}

// Gives up a night's cake that's in the oven. That crowns nobody.
pub fn leave_night() {
  :oven(:night(before)) | :paused(:night(before)) = @scene else return
  saves.leave_night(before.next_night(), @bake.seed) catch MovedOn(_) {}
  open_holiday(@bake.favorite)
}

pub action start_over() {
  skip if running

  if not saves.start_over_if_finished() {
    is_sure = await dialog.confirm(
      "Start the holiday over?",
      detail: "This one isn’t finished. Its crowns and stars will be lost.",
      accept: "Start a new one",
      decline: "Keep this one",
      is_destructive: true,
    )

    if not is_sure { return }
    saves.throw_holiday_away()
  }

  open_holiday(@bake.favorite)
}

pub fn pause() {
  if @is_swimming and @scene is :oven(occasion) { @scene = :paused(occasion) }
}

pub fn resume() {
  if @scene is :paused(occasion) { run_oven(occasion) }
}

pub fn bake_again() {
  choose(@bake.recipe)
  start_single()
}

pub fn serve() {
  :oven(occasion) = @scene else return
  feast = Feast.of(@bake.cake) else return
  var counts = true
  match occasion {
    :single => saves.record_stars(@bake.recipe, stars_for(@bake).size)
    :night(before) => {
      saves.serve_night(before.next_night(), @bake) catch MovedOn(_) { counts = false }
    }
  }

  outcome = outcome_of(occasion, feast.lucky_serving().guest, @bake.favorite, counts)
  @scene = :serving(feast, occasion, outcome)
}

pub fn skip_serving() {
  if edit @scene is :serving(feast, _, _) { feast.skip() }
}

pub fn ask_for_help() { @wants_help = true }

pub fn wriggle() {
  if @is_swimming { @bake.wriggle(held.steering()) }
}

// The button is about to be disabled, so it mustn't keep the focus.
pub fn double_back() {
  if not @is_swimming { return }
  @bake.double_back()
  Window.focus("cake")
}

pub fn pass_time(milliseconds: Int) {
  match edit @scene {
    :kitchen | :eve(_) => @marbling.advance(@bake, F64(milliseconds) / 1000.0)
    :oven(_) => bake_for(if @is_swimming { milliseconds } else { hurried(milliseconds) })
    :serving(feast, _, _) => feast.advance(F64(milliseconds) / 1000.0)
    :finale(_, seconds) => seconds += F64(milliseconds) / 1000.0
    :paused(_) => return
  }
}

// The skewer isn't hurried, or a bean that it had caught would never see what happened.
fn hurried(milliseconds: Int) -> Int {
  now = @bake.cake.batter.now
  if @bake.cake.batter.patch is some(patch) and now < patch.sets_at + skewer_stroke {
    (patch.sets_at - patch_warning - now).clamp(milliseconds, hurry * milliseconds)
  } else {
    hurry * milliseconds
  }
}

fn bake_for(milliseconds: Int) {
  @bake.advance(milliseconds, held.steering())
  @marbling.advance(@bake, F64(milliseconds) / 1000.0)
}
