// Steps that the holiday's page tests share.
import json
import test_tabs { BrowserTab, css }
import ./helpers { Choice, bake_one, bearing, open_game, settle }
import ./oven/bake { Bake }
import ./oven/swimmer { Steering }
import ./oven/vector { Vector }
import ./rules/family { Guest }
import ./rules/holiday { Holiday, StarCount, holiday_of }
import ./rules/plan { place_of }
import ./stars { is_near_a_cut }

pub const holiday_key = "bean-in-the-batter-holiday"

pub fn save_holiday(tab: BrowserTab, finders: [Guest?], stars: [StarCount] = []) {
  tab.store(:local, holiday_key, json.encode(holiday_of(finders, stars: stars)))
}

pub fn saved_holiday(tab: BrowserTab) -> Holiday {
  text = tab.stored(:local, holiday_key) else return Holiday()
  json.try_decode<Holiday>(text) else panic("the saved holiday is {text}")
}

// Opens the holiday, after nights on which these guests found the bean.
pub fn holiday_after(
  finders: [Guest?],
  stars: [StarCount] = [],
  has_touch: Bool = false,
) -> BrowserTab {
  tab = open_game(has_touch: has_touch)
  save_holiday(tab, finders, stars: stars)
  tab.click("The Twelve Nights")
  tab
}

// Whether the bean starts in this guest's slice, and no current takes it out as it swims outward.
pub fn starts_in_slice_of(poured: Bake, finder: Guest) -> Bool {
  (plan, slice) = (poured.cake.plan, poured.cake.bean_slice())
  if plan.line[plan.place_for(slice)] != finder { return false }
  var bake = copy poured
  steering = Steering.to(bearing(F64(slice), plan.line.size) * 0.9)
  bake.wriggle(steering)
  while not bake.cake.is_bean_set() { bake.advance(250, steering) }
  bake.cake.bean_slice() == slice and not is_near_a_cut(bake.cake)
}

// A point by the rim of the slice that this guest will get.
pub fn rim_for(bake: Bake, guest: Guest) -> Vector {
  plan = bake.cake.plan
  bearing(F64(plan.slice_for(place_of(guest, plan.line))), plan.line.size) * 0.9
}

// Bakes a cake in which this guest will find the bean, and doesn't serve it yet.
pub fn bake_for(tab: BrowserTab, choice: Choice, finder: Guest) {
  bake = bake_one(tab, choice, poured => starts_in_slice_of(poured, finder))
  settle(tab, at: rim_for(bake, finder))
}

pub fn serve_and_skip(tab: BrowserTab) {
  tab.click("Serve the cake")
  tab.click("Skip to the end")
}

// Plays a night as far as its ending.
pub fn play_night(tab: BrowserTab, favorite: Guest, finder: Guest) {
  bake_for(tab, :night(favorite), finder)
  serve_and_skip(tab)
}

pub fn names_in(tab: BrowserTab, parent: Str) -> List<Text> {
  List.filled_by(tab.count(css("{parent} > *")), index => {
    tab.name_of(css("{parent} > :nth-child({index + 1})"))
  })
}
