// Tapping a bake's buttons while another finger is down.
import test_tabs { BrowserTab, becomes_true, css, wait }
import ../oven/vector { Vector }
import ../support/playing { holiday_after, open_game, settle }
import ../support/reading_pictures { canvas, pixel_at }
import ../support/reading_words { clock, text_of }
import ../support/saved_scores { saved_holiday }

with test_tabs

fn start_on_phone(cake: Str) -> BrowserTab {
  tab = open_game(has_touch: true)
  tab.resize(375, 667)
  tab.click("{cake}, 0 stars")
  tab.click("Into the oven")
  tab
}

fn steer(tab: BrowserTab, point: Vector) {
  pixel = pixel_at(tab, point)
  tab.finger_down(canvas, pixel.x, pixel.y)
}

fn land_on(tab: BrowserTab, button: Str) {
  box = tab.bounding_box(button)
  tab.finger_down(button, box.width / 2.0, box.height / 2.0, finger: 2)
}

fn tap_with_second(tab: BrowserTab, button: Str) {
  land_on(tab, button)
  tab.finger_up(finger: 2)
}

fn is_sound_on(tab: BrowserTab) -> Bool { tab.attribute("Sound", "aria-pressed") == "true" }

test "a second finger pauses and carries on, and the first goes on steering" {
  set_time_limit(3m)
  tab = start_on_phone("Plain Sponge")
  steer(tab, Vector { x: 0.3 })
  wait(1s)
  tap_with_second(tab, "Pause")
  paused_at = clock(tab)
  wait(1s)
  expect tab.is_visible("Keep baking") and clock(tab) == paused_at

  tap_with_second(tab, "Keep baking")
  left = pixel_at(tab, Vector { x: -1.0 })
  tab.finger_move(canvas, left.x, left.y)
  expect becomes_true(20s, () => tab.has_text(css(".whereabouts"), "baked into the Bell"))
}

test "a second finger that slides off Leave this cake leaves nothing" {
  set_time_limit(3m)
  tab = holiday_after([], has_touch: true)
  tab.resize(375, 667)
  tab.click("Into the oven")
  steer(tab, Vector {})
  tab.press("escape")
  before = saved_holiday(tab)
  land_on(tab, "Leave this cake")
  tab.finger_move("Keep baking", 60.0, 15.0, finger: 2)
  tab.finger_up(finger: 2)
  expect tab.is_visible("Keep baking") and saved_holiday(tab) == before

  tap_with_second(tab, "Leave this cake")
  expect text_of(tab, "h1") == "Night 2 of 12"
}

test "a second finger works Sound and Work it out for me, and so does a lone one" {
  set_time_limit(3m)
  is_steering = each(true, false)
  tab = start_on_phone("Roscón")
  if is_steering { steer(tab, Vector { x: 0.55 }) }
  tap_with_second(tab, "Sound")
  expect not is_sound_on(tab)
  tap_with_second(tab, "Sound")
  expect is_sound_on(tab)

  expect becomes_true(40s, () => tab.is_visible("Work it out for me"))
  tap_with_second(tab, "Work it out for me")
  expect text_of(tab, ".answer strong").starts_with("Aunt Odile gets the")
}

// What else is held on the cake during a tap. It may lift, or land, before the tap is over.
type Company = nobody | finger | early_finger | late_finger | mouse

fn tap_in(company: Company, tab: BrowserTab, button: Str, while_down: fn()) {
  place = Vector { x: 0.55 }

  // A press on the cake would end a pause, so the others rest beside it then.
  is_paused = tab.is_visible("Keep baking")
  (rest, at) = if is_paused {
    (css(".whereabouts"), Vector { x: 5.0, y: 5.0 })
  } else {
    (canvas, pixel_at(tab, place))
  }

  if company is :finger | :early_finger { tab.finger_down(rest, at.x, at.y) }
  if company == :mouse {
    tab.point_at(rest, at.x, at.y)
    tab.pointer_down()
  }

  land_on(tab, button)
  if company == :late_finger { tab.finger_down(rest, at.x, at.y) }
  if company == :early_finger { tab.finger_up() }
  while_down()
  tab.finger_up(finger: 2)
  if company is :finger | :late_finger { tab.finger_up() }
  if company == :mouse { tab.pointer_up() }
  wait(500ms)
}

// The buttons that can be pressed. Each tap in a bake changes this, or whether the sound is on.
fn buttons(tab: BrowserTab) -> Text {
  icons = ["Double back", "Pause"].filter(name => tab.is_visible(name) and tab.is_enabled(name))
  words = tab.texts(css("button:not(.icon)"))
  expect tab.count(css("button:enabled")) == 1 + icons.size + words.size
  (icons.map(name => Text(name)) + words).join(", ")
}

// A tap does nothing until it lifts, and nothing at all if it has been off its button.
fn tap_warily(company: Company, tab: BrowserTab, button: Str) {
  before = (buttons(tab), is_sound_on(tab))
  for comes_back in [false, true] {
    tap_in(company, tab, button, () => {
      tab.finger_move(canvas, 160.0, 160.0, finger: 2)
      if comes_back { tab.finger_move(button, 10.0, 10.0, finger: 2) }
    })
  }

  tap_in(company, tab, button, () => { expect (buttons(tab), is_sound_on(tab)) == before })
}

test "each button of a bake takes a tap once, whatever else is held down" {
  set_time_limit(3m)
  company = each(Company.all)
  tab = start_on_phone("Roscón")
  expect buttons(tab) == "Double back, Pause"
  tap_warily(company, tab, "Sound")
  expect buttons(tab) == "Double back, Pause" and not is_sound_on(tab)
  tap_warily(company, tab, "Double back")
  expect buttons(tab) == "Pause"
  tap_warily(company, tab, "Pause")
  expect buttons(tab) == "Leave this cake, Keep baking"
  tap_warily(company, tab, "Keep baking")
  expect buttons(tab) == "Pause"
  settle(tab)
  expect buttons(tab) == "Serve the cake, Work it out for me"
  tap_warily(company, tab, "Work it out for me")
  expect buttons(tab) == "Serve the cake"
  tap_warily(company, tab, "Serve the cake")
  expect buttons(tab) == "Skip to the end"

  tab.click("Skip to the end")
  tab.press_in("Bake it again", "enter")
  tab.press("escape")
  tap_warily(company, tab, "Leave this cake")
  expect tab.is_visible("Into the oven") and not is_sound_on(tab)
}

test "a tap doesn't press the button that takes its own one's place" {
  set_time_limit(3m)
  is_steering = each(true, false)
  tab = start_on_phone("Plain Sponge")
  if is_steering { steer(tab, Vector {}) }

  // The buttons change under a finger that's down.
  land_on(tab, "Pause")
  tab.press("escape")
  tab.finger_up(finger: 2)
  expect buttons(tab) == "Leave this cake, Keep baking"
  tab.press("escape")
  wait(1s)

  // A double tap on Keep baking, where Double back will be.
  spot = tab.bounding_box("Double back")
  tab.press("escape")
  x = spot.x + spot.width / 2.0 - tab.bounding_box("Keep baking").x
  tab.finger_down("Keep baking", x, 15.0, finger: 2)
  tab.finger_up(finger: 2)
  tap_with_second(tab, "Double back")
  expect buttons(tab) == "Double back, Pause"
  wait(1s)
  tap_with_second(tab, "Double back")
  expect buttons(tab) == "Pause"
}

test "a mouse that's dragged off a button doesn't press it" {
  set_time_limit(3m)
  tab = start_on_phone("Plain Sponge")
  tab.point_at("Pause", 10.0, 10.0)
  tab.pointer_down()
  tab.point_at("Pause", 10.0, 120.0)
  tab.pointer_up()
  expect buttons(tab) == "Double back, Pause"
}
