// The holiday, which the browser keeps between visits and shares between tabs. Each change is made
// to the newest saved holiday, and fails with MovedOn if another tab has got there first.
import storage
import ./nights
import ./oven/bake { Bake }
import ./rules/holiday { Holiday }

live saved = storage.slot("bean-in-the-batter-holiday", Holiday())

pub live holiday = @saved.value

pub fn read_again() { @saved.read_again() }

pub fn spend_night(shown: Holiday, seed: Int) { @saved.change(it => it.spend_night(shown, seed)) }

pub fn leave_night(night: Int, seed: Int) { @saved.change(it => it.end_night(night, seed, none)) }

pub fn serve_night(night: Int, bake: Bake) {
  @saved.change(it => nights.serve_night(edit it, night, bake))
}
