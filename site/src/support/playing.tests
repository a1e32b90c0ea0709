// The steps that a player takes, from opening the game to serving a cake.
import test_tabs { BrowserTab, becomes_true, open_blank_tab, wait }
import ../oven/vector { Vector }
import ../rules/family { Guest }
import ../rules/holiday { StarCount }
import ./choosing_cakes { Choice, bake_one, rim_for, starts_in_slice_of }
import ./reading_pictures { canvas, pixel_at }
import ./reading_words { clock, text_of }
import ./saved_scores { save_holiday }

// A small window and few frames keep a whole bake quick, since the game moves by the clock.
pub fn open_game(has_touch: Bool = false) -> BrowserTab {
  tab = open_blank_tab()
  if has_touch { tab.add_touch_screen() }
  tab.resize(900, 420)
  tab.visit("/")
  tab.set_frame_rate(4)
  tab
}

pub fn start_baking(cake: Str) -> BrowserTab {
  tab = open_game()
  tab.click("{cake}, 0 stars")
  tab.click("Into the oven")
  tab
}

// Opens the holiday, after nights on which these guests found the bean.
pub fn holiday_after(
  finders: [Guest?],
  stars: [StarCount] = [],
  has_touch: Bool = false,
) -> BrowserTab {
  tab = open_game(has_touch: has_touch)
  save_holiday(tab, finders, stars: stars)
  tab.click("The Twelve Nights")
  tab
}

pub fn hold_pointer(tab: BrowserTab, point: Vector) {
  pixel = pixel_at(tab, point)
  tab.point_at(canvas, pixel.x, pixel.y)
  tab.pointer_down()
}

pub fn wait_until(tab: BrowserTab, time: Int) {
  while clock(tab) < time { wait(250ms) }
}

// Holds the pointer on a point until the cake is done. The bean swims there and is baked in, after
// which the baking goes by quickly. So where any place will do, it's one by the rim.
pub fn settle(tab: BrowserTab, at: Vector = Vector { x: 0.3, y: 0.9 }, within: Duration = 61s) {
  hold_pointer(tab, at)
  expect becomes_true(within, () => tab.is_visible("Serve the cake"))
  tab.pointer_up()
}

// Bakes a cake in which this guest will find the bean, and doesn't serve it yet.
pub fn bake_for(tab: BrowserTab, choice: Choice, finder: Guest) {
  bake = bake_one(tab, choice, poured => starts_in_slice_of(poured, finder))
  settle(tab, at: rim_for(bake, finder))
}

pub fn serve_and_skip(tab: BrowserTab) {
  tab.click("Serve the cake")
  tab.click("Skip to the end")
}

// Plays a night as far as its ending.
pub fn play_night(tab: BrowserTab, favorite: Guest, finder: Guest) {
  bake_for(tab, :night(favorite), finder)
  serve_and_skip(tab)
}

// Reloads the page, opens the holiday, and returns its heading.
pub fn night_after_reload(tab: BrowserTab) -> Text {
  tab.reload()
  tab.set_frame_rate(4)
  tab.click("The Twelve Nights")
  text_of(tab, "h1")
}
