// Steps that the page tests share.
import math { tau }
import test_tabs { BrowserTab, TestColor, becomes_true, css, open_blank_tab, wait }
import ./festive { saved_holiday }
import ./nights { pour_next_night }
import ./oven/bake { Bake, single_cake }
import ./oven/recipes { Recipe }
import ./oven/vector { Vector, toward }
import ./rules/family { Guest }
import ./rules/plan { Direction }

pub const canvas = css("canvas")

// A small window and few frames keep a whole bake quick, since the game moves by the clock.
pub fn open_game(has_touch: Bool = false) -> BrowserTab {
  tab = open_blank_tab()
  if has_touch { tab.add_touch_screen() }
  tab.resize(900, 420)
  tab.visit("/")
  tab.set_frame_rate(4)
  tab
}

pub fn start_baking(cake: Str) -> BrowserTab {
  tab = open_game()
  tab.click("{cake}, 0 stars")
  tab.click("Into the oven")
  tab
}

fn seed_of(tab: BrowserTab) -> Int {
  seed = tab.attribute(canvas, "data-seed") else panic("the canvas has no seed")
  seed.to_int() else panic("the seed is {seed}")
}

// A copy of the page's single cake, as it was poured.
pub fn poured_cake(tab: BrowserTab, recipe: Recipe) -> Bake { single_cake(recipe, seed_of(tab)) }

// What's clicked to pour a cake: a recipe in the kitchen, or a favorite on a night's eve.
pub type Choice = single(Recipe) | night(favorite: Guest)

fn pour(tab: BrowserTab, choice: Choice) -> Bake {
  match choice {
    :single(recipe) => {
      tab.click("{recipe.title}, 0 stars")
      poured_cake(tab, recipe)
    }
    :night(favorite) => {
      tab.click(favorite.title)
      pour_next_night(saved_holiday(tab), favorite, seed_of(tab))
    }
  }
}

// Pours cakes until one suits, puts that in the oven, and returns a copy as it was poured.
pub fn bake_one(tab: BrowserTab, choice: Choice, suits: fn(Bake) -> Bool) -> Bake {
  loop {
    bake = pour(tab, choice)
    if suits(bake) {
      tab.click("Into the oven")
      return bake
    }
  }
}

// Whether it's served this way, and its turns differ, and don't add up to nothing or to half a
// circle, where either way looks the same.
pub fn is_plainly_served(bake: Bake, direction: Direction) -> Bool {
  plan = bake.cake.plan
  is_lopsided = 2 * plan.turns.sum(turn => Int(turn)) % plan.cutting.count != 0
  plan.direction == direction and is_lopsided and Set.of(plan.turns).size == plan.turns.size
}

// Enlarges the picture until its fine lines can be read, which makes each frame slow.
pub fn look_closely(tab: BrowserTab) {
  tab.resize(1280, 800, pixel_ratio: 1.5)
  wait(500ms)
}

// The direction from the middle that's this many slices clockwise of the top.
pub fn bearing(position: F64, slices: Int) -> Vector { toward(tau * position / F64(slices)) }

// The canvas is 2.4 radii wide.
pub fn pixel_at(tab: BrowserTab, point: Vector) -> Vector {
  (point / 2.4 + Vector { x: 0.5, y: 0.5 }) * tab.bounding_box(canvas).width
}

pub fn color_at(tab: BrowserTab, point: Vector) -> TestColor {
  pixel = pixel_at(tab, point)
  tab.color_at(canvas, pixel.x, pixel.y)
}

pub fn colors_at(tab: BrowserTab, points: [Vector]) -> List<TestColor> {
  width = tab.bounding_box(canvas).width
  points.map(
    point => tab.color_at(canvas, (point.x / 2.4 + 0.5) * width, (point.y / 2.4 + 0.5) * width)
  )
}

pub fn hold_pointer(tab: BrowserTab, point: Vector) {
  pixel = pixel_at(tab, point)
  tab.point_at(canvas, pixel.x, pixel.y)
  tab.pointer_down()
}

pub fn text_of(tab: BrowserTab, selector: Str) -> Text { tab.texts(css(selector)).join("|") }

// The oven's clock, to the tenth of a second before.
pub fn clock(tab: BrowserTab) -> Int {
  100 * ((tab.attribute(css("progress"), "value") else "").to_int() else panic("there's no clock"))
}

pub fn wait_until(tab: BrowserTab, time: Int) {
  while clock(tab) < time { wait(250ms) }
}

// Works out a guest's slice from what the panel says, as a player would, without the game's code.
// The slices are numbered clockwise from the top.
pub fn slice_from_notes(tab: BrowserTab, slices: Int) -> Int {
  notes = tab.texts(css(".glimpses p"))
  var slice = 0
  for note in notes[2..] { slice -= number_in(note) * sense_of(note) }
  (slice + (number_in(notes[0]) - 1) * sense_of(notes[1])).floor_mod(slices)
}

pub fn number_in(note: Str) -> Int {
  Int((note.bytes.first_where(byte => byte.is_digit()) else panic("there's no number")) - '0')
}

pub fn sense_of(note: Str) -> Int {
  if note.contains("counterclockwise") { -1 } else { 1 }
}

pub const ordinals = ["1st", "2nd", "3rd", "4th", "5th", "6th", "7th", "8th"]
pub const emblems = ["Star", "Moon", "Heart", "Bell", "Tree", "Fish", "Diamond", "Clover"]

// Holds the pointer on a point until the cake is done. The bean swims there and is baked in, after
// which the baking goes by quickly. So where any place will do, it's one by the rim.
pub fn settle(tab: BrowserTab, at: Vector = Vector { x: 0.3, y: 0.9 }, within: Duration = 61s) {
  hold_pointer(tab, at)
  expect becomes_true(within, () => tab.is_visible("Serve the cake"))
  tab.pointer_up()
}

pub fn shows_bean_at(tab: BrowserTab, point: Vector) -> Bool { is_green(color_at(tab, point)) }

pub fn is_green(color: TestColor) -> Bool { color.g > color.r + 20 and color.g > color.b + 20 }
