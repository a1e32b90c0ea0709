// All that the browser keeps between visits, and shares between tabs.
import json { Json }
import storage
import ./nights
import ./oven/bake { Bake }
import ./oven/recipes { Recipe }
import ./rules/holiday { Holiday, StarCount, Win }

// The most stars that each single cake has won. The key is a recipe's name.
data Progress { best: Map<Text, StarCount> = Map() }
Progress is Json

data Best { win: Win? = none }
Best is Json

// The best win has a slot of its own, so that it outlasts starting over, or an unreadable holiday.
live stars_slot = storage.slot("bean-in-the-batter", Progress {}, shows_notice: false)
live holiday_slot = storage.slot("bean-in-the-batter-holiday", Holiday(), shows_notice: false)
live best_win_slot = storage.slot("bean-in-the-batter-best-win", Best {}, shows_notice: false)
live muted_slot = storage.slot("bean-in-the-batter-muted", false, shows_notice: false)

// A slot's own notice would lie over the cake or the panel, so the page draws this in its place.
pub live has_failed = @stars_slot.has_failed
  or @holiday_slot.has_failed
  or @best_win_slot.has_failed
  or @muted_slot.has_failed

pub live is_sound_on = not @muted_slot.value

pub fn toggle_sound() { @muted_slot.set(@is_sound_on) }

pub fn best_stars(recipe: Recipe) -> Int { @stars_slot.value.best.get(recipe.name) else 0 }

pub fn record_stars(recipe: Recipe, stars: Int) {
  if stars <= best_stars(recipe) { return }
  @stars_slot.change(it => it.best[recipe.name] = max(stars, it.best.get(recipe.name) else 0))
}

pub live latest_holiday = @holiday_slot.value
pub live is_holiday_unreadable = @holiday_slot.is_unreadable
pub live best_win = @best_win_slot.value.win

pub fn read_holiday_again() { @holiday_slot.read_again() }

// This and the next two change the newest saved holiday, and fail with MovedOn if another tab has
// got there first.
pub fn spend_night(shown: Holiday, seed: Int) {
  @holiday_slot.change(it => it.spend_night(shown, seed))
}

pub fn leave_night(night: Int, seed: Int) {
  @holiday_slot.change(it => it.end_night(night, seed, none))
}

pub fn serve_night(night: Int, bake: Bake) {
  @holiday_slot.change(it => nights.serve_night(edit it, night, bake))
  win = @latest_holiday.win() else return
  @best_win_slot.change(it => it.win = win.or_better(it.win else win))
}

// Returns false, and leaves the holiday alone, if it's unfinished.
pub fn start_over_if_finished() -> Bool {
  read_holiday_again()
  if @latest_holiday.is_unfinished() { return false }
  @holiday_slot.set(Holiday())
  true
}

pub fn throw_holiday_away() { @holiday_slot.set(Holiday()) }
