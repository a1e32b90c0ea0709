// Tapping a bake's buttons while another finger is down.
import test_tabs { BrowserTab, becomes_true, css, wait }
import ./festive { holiday_after, saved_holiday }
import ./helpers { canvas, clock, open_game, pixel_at, text_of }
import ./oven/vector { Vector }

with test_tabs

fn start_on_phone(cake: Str) -> BrowserTab {
  tab = open_game(has_touch: true)
  tab.resize(375, 667)
  tab.click("{cake}, 0 stars")
  tab.click("Into the oven")
  tab
}

fn steer(tab: BrowserTab, point: Vector) {
  pixel = pixel_at(tab, point)
  tab.finger_down(canvas, pixel.x, pixel.y)
}

fn land_on(tab: BrowserTab, button: Str) {
  box = tab.bounding_box(button)
  tab.finger_down(button, box.width / 2.0, box.height / 2.0, finger: 2)
}

fn tap_with_second(tab: BrowserTab, button: Str) {
  land_on(tab, button)
  tab.finger_up(finger: 2)
}

fn is_sound_on(tab: BrowserTab) -> Bool { tab.attribute("Sound", "aria-pressed") == "true" }

test "case 1: a second finger pauses and carries on, and the first goes on steering" {
  set_time_limit(3m)
  tab = start_on_phone("Plain Sponge")
  steer(tab, Vector { x: 0.3 })
  wait(1s)
  tap_with_second(tab, "Pause")
  paused_at = clock(tab)
  wait(1s)
  expect tab.is_visible("Keep baking") and clock(tab) == paused_at

  tap_with_second(tab, "Keep baking")
  left = pixel_at(tab, Vector { x: -1.0 })
  tab.finger_move(canvas, left.x, left.y)
  expect becomes_true(20s, () => tab.has_text(css(".whereabouts"), "baked into the Bell"))
}

test "case 1: a second finger that slides off Leave this cake leaves nothing" {
  set_time_limit(3m)
  tab = holiday_after([], has_touch: true)
  tab.resize(375, 667)
  tab.click("Into the oven")
  steer(tab, Vector {})
  tab.press("escape")
  before = saved_holiday(tab)
  land_on(tab, "Leave this cake")
  tab.finger_move("Keep baking", 60.0, 15.0, finger: 2)
  tab.finger_up(finger: 2)
  expect tab.is_visible("Keep baking") and saved_holiday(tab) == before

  tap_with_second(tab, "Leave this cake")
  expect text_of(tab, "h1") == "Night 2 of 12"
}

test "case 2: a second finger works Sound and Work it out for me, and so does a lone one" {
  set_time_limit(3m)
  is_steering = each(true, false)
  tab = start_on_phone("Roscón")
  if is_steering { steer(tab, Vector { x: 0.55 }) }
  tap_with_second(tab, "Sound")
  expect not is_sound_on(tab)
  tap_with_second(tab, "Sound")
  expect is_sound_on(tab)

  expect becomes_true(40s, () => tab.is_visible("Work it out for me"))
  tap_with_second(tab, "Work it out for me")
  expect text_of(tab, ".answer strong").starts_with("Aunt Odile gets the")
}
