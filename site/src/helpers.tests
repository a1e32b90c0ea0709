// Steps that the page tests share.
import math { tau }
import test_tabs { BrowserTab, TestColor, becomes_true, css, open_blank_tab }
import ./oven/vector { Vector, toward }

pub const canvas = css("canvas")

// A small window and few frames keep a whole bake quick, since the game moves by the clock.
pub fn open_game() -> BrowserTab {
  tab = open_blank_tab()
  tab.resize(900, 420)
  tab.visit("/")
  tab.set_frame_rate(4)
  tab
}

pub fn start_baking(cake: Str) -> BrowserTab {
  tab = open_game()
  tab.click("{cake}, 0 stars")
  tab.click("Into the oven")
  tab
}

// The canvas is 2.4 radii wide.
pub fn pixel_at(tab: BrowserTab, point: Vector) -> Vector {
  (point / 2.4 + Vector { x: 0.5, y: 0.5 }) * tab.bounding_box(canvas).width
}

pub fn color_at(tab: BrowserTab, point: Vector) -> TestColor {
  pixel = pixel_at(tab, point)
  tab.color_at(canvas, pixel.x, pixel.y)
}

pub fn hold_pointer(tab: BrowserTab, point: Vector) {
  pixel = pixel_at(tab, point)
  tab.point_at(canvas, pixel.x, pixel.y)
  tab.pointer_down()
}

pub fn text_of(tab: BrowserTab, selector: Str) -> Text { tab.texts(css(selector)).join("|") }

// Works out a guest's slice from what the panel says, as a player would, without the game's code.
// The slices are numbered clockwise from the top.
pub fn slice_from_notes(tab: BrowserTab, slices: Int) -> Int {
  notes = tab.texts(css(".glimpses p"))
  var slice = 0
  for note in notes[2..] { slice -= number_in(note) * sense_of(note) }
  (slice + (number_in(notes[0]) - 1) * sense_of(notes[1])).floor_mod(slices)
}

pub fn number_in(note: Str) -> Int {
  Int((note.bytes.first_where(byte => byte.is_digit()) else panic("there's no number")) - '0')
}

pub fn sense_of(note: Str) -> Int {
  if note.contains("counterclockwise") { -1 } else { 1 }
}

pub const emblems = ["Star", "Moon", "Heart", "Bell", "Tree", "Fish", "Diamond", "Clover"]

// Holds the pointer in a slice until the cake is done. The bean swims there and is baked in.
pub fn settle_in(tab: BrowserTab, slice: Int, slices: Int) {
  hold_pointer(tab, toward(tau * F64(slice) / F64(slices)) * 0.45)
  expect becomes_true(40s, () => tab.is_visible("Serve the cake"))
  tab.pointer_up()
}

pub fn shows_bean_at(tab: BrowserTab, point: Vector) -> Bool {
  color = color_at(tab, point)
  color.g > color.r + 20 and color.g > color.b + 20
}
