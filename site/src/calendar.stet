// The holiday, which the browser keeps between visits and shares between tabs. Each change is made
// to the newest saved holiday, and fails with MovedOn if another tab has got there first.
import json { Json }
import storage
import ./nights
import ./oven/bake { Bake }
import ./rules/holiday { Holiday, Win }

data Best { win: Win? = none }
Best is Json

live saved = storage.slot("bean-in-the-batter-holiday", Holiday(), shows_notice: false)

// This is kept apart, so that it outlasts starting over, or a holiday that can't be read.
live saved_best = storage.slot("bean-in-the-batter-best-win", Best {}, shows_notice: false)

pub live holiday = @saved.value
pub live is_unreadable = @saved.is_unreadable
pub live best_win = @saved_best.value.win
pub live is_unsaved = @saved.has_failed or @saved_best.has_failed

pub fn read_again() { @saved.read_again() }

pub fn spend_night(shown: Holiday, seed: Int) { @saved.change(it => it.spend_night(shown, seed)) }

pub fn leave_night(night: Int, seed: Int) { @saved.change(it => it.end_night(night, seed, none)) }

pub fn serve_night(night: Int, bake: Bake) {
  @saved.change(it => nights.serve_night(edit it, night, bake))
  win = @holiday.win() else return
  @saved_best.change(it => it.win = win.or_better(it.win else win))
}

// Returns false, and leaves the holiday alone, if it's unfinished.
pub fn start_over_if_finished() -> Bool {
  read_again()
  if @holiday.is_unfinished() { return false }
  @saved.set(Holiday())
  true
}

pub fn throw_away() { @saved.set(Holiday()) }
