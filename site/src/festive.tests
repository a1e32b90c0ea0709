// Steps that the holiday's page tests share.
import json
import test_tabs { BrowserTab, css }
import ./helpers { bearing, canvas, hurry_through, open_game }
import ./nights { pour_next_night }
import ./oven/bake { Bake }
import ./oven/swimmer { Steering }
import ./rules/family { Guest }
import ./rules/holiday { Holiday, StarCount, holiday_of }
import ./rules/plan { place_of }
import ./stars { is_near_a_cut }

pub const holiday_key = "bean-in-the-batter-holiday"

pub fn save_holiday(tab: BrowserTab, finders: [Guest?], stars: [StarCount] = []) {
  tab.store(:local, holiday_key, json.encode(holiday_of(finders, stars: stars)))
}

pub fn saved_holiday(tab: BrowserTab) -> Holiday {
  text = tab.stored(:local, holiday_key) else return Holiday()
  json.try_decode<Holiday>(text) else panic("the saved holiday is {text}")
}

// Opens the holiday, after nights on which these guests found the bean.
pub fn holiday_after(
  finders: [Guest?],
  stars: [StarCount] = [],
  has_touch: Bool = false,
) -> BrowserTab {
  tab = open_game(has_touch: has_touch)
  save_holiday(tab, finders, stars: stars)
  tab.click("The Twelve Nights")
  tab
}

// Pours cakes until one suits, puts that in the oven, and returns a copy as it was poured.
pub fn bake_night(tab: BrowserTab, favorite: Guest, suits: fn(Bake) -> Bool) -> Bake {
  loop {
    tab.click(favorite.title)
    seed = (tab.attribute(canvas, "data-seed") else "").to_int() else panic("there's no seed")
    bake = pour_next_night(saved_holiday(tab), favorite, seed)
    if suits(bake) {
      tab.click("Into the oven")
      return bake
    }
  }
}

// Whether the bean starts in this guest's slice, and no current takes it out as it swims outward.
pub fn starts_with(poured: Bake, finder: Guest) -> Bool {
  (plan, slice) = (poured.cake.plan, poured.cake.bean_slice())
  if plan.line[plan.place_for(slice)] != finder { return false }
  var bake = copy poured
  steering = Steering.to(bearing(F64(slice), plan.line.size) * 0.9)
  bake.wriggle(steering)
  while not bake.cake.is_bean_set() { bake.advance(250, steering) }
  bake.cake.bean_slice() == slice and not is_near_a_cut(bake.cake)
}

pub fn settle_for(tab: BrowserTab, bake: Bake, finder: Guest) {
  plan = bake.cake.plan
  slice = plan.slice_for(place_of(finder, plan.line))
  hurry_through(tab, aim: bearing(F64(slice), plan.line.size) * 0.9)
}

pub fn serve_and_skip(tab: BrowserTab) {
  tab.click("Serve the cake")
  tab.click("Skip to the end")
}

// Plays a night as far as its ending.
pub fn play_night(tab: BrowserTab, favorite: Guest, finder: Guest) {
  settle_for(tab, bake_night(tab, favorite, bake => starts_with(bake, finder)), finder)
  serve_and_skip(tab)
}

pub fn names_in(tab: BrowserTab, parent: Str) -> List<Text> {
  List.filled_by(tab.count(css("{parent} > *")), index => {
    tab.name_of(css("{parent} > :nth-child({index + 1})"))
  })
}
