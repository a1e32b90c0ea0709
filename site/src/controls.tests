import math { tau }
import test_tabs { BrowserTab, becomes_true, css, wait }
import ./oven/vector { toward }
import ./support/playing { hold_pointer, open_game, start_baking }
import ./support/reading_pictures { canvas, color_at, pixel_at, shows_bean_at }
import ./support/reading_words { text_of }

with test_tabs

fn is_swimming(tab: BrowserTab) -> Bool {
  text_of(tab, ".whereabouts").starts_with("You’re swimming")
}

test "the bean swims to a held pointer" {
  set_time_limit(3m)
  tab = start_baking("Plain Sponge")
  hold_pointer(tab, Vector { x: -0.3 })
  wait(9s)
  expect text_of(tab, ".whereabouts") == "You’re swimming in the Bell slice."
  expect [-0.02, 0.0, 0.02].any(aside => shows_bean_at(tab, Vector { x: aside - 0.3 }))

  // The Bell's badge is on the left, and is the only one that's lit.
  badges = [Vector { y: -1.135 }, Vector { x: 1.135 }, Vector { y: 1.135 }, Vector { x: -1.135 }]
  expect badges.map(badge => shows_bean_at(tab, badge)) == [false, false, false, true]
}

test "a held key swims the bean into the crust, where it's baked in" {
  set_time_limit(3m)
  (key, emblem) = each(("up", "Star"), ("d", "Moon"), ("down", "Heart"), ("a", "Bell"))
  tab = start_baking("Plain Sponge")
  hold_pointer(tab, Vector {})
  wait(5s)
  tab.pointer_up()
  tab.key_down(key)
  tab.press("space")
  wait(14s)
  expect text_of(tab, ".whereabouts") == "You’re baked into the {emblem} slice."
}

test "a key that's let go in another window doesn't swim the bean into the crust" {
  set_time_limit(3m)
  tab = start_baking("Plain Sponge")
  tab.key_down("left")
  tab.hide()
  tab.show()
  tab.click("Keep baking")
  wait(12s)
  expect is_swimming(tab)
  tab.key_repeat("left")
  expect becomes_true(15s, () => not is_swimming(tab))
}

test "an interrupted touch stops steering, and a second finger doesn't take over from the first" {
  set_time_limit(3m)
  tab = start_baking("Plain Sponge")
  (left, right) = (pixel_at(tab, Vector { x: -1.0 }), pixel_at(tab, Vector { x: 1.0 }))
  tab.finger_down(canvas, left.x, left.y)
  tab.cancel_touch()
  wait(10s)
  expect is_swimming(tab)

  tab.finger_down(canvas, right.x, right.y)
  tab.finger_down(canvas, left.x, left.y, finger: 2)
  tab.finger_up(finger: 2)
  expect becomes_true(20s, () => not is_swimming(tab))
  expect text_of(tab, ".whereabouts strong") == "Moon"
}

test "a key that's pressed during a pause steers as soon as the baking goes on" {
  set_time_limit(3m)
  tab = start_baking("Plain Sponge")
  tab.press("escape")
  tab.key_down("left")
  tab.press("escape")
  expect becomes_true(20s, () => not is_swimming(tab))
  expect text_of(tab, ".whereabouts strong") == "Bell"
}

type Hand = key | mouse | finger

fn hold_left(tab: BrowserTab, hand: Hand) {
  left = pixel_at(tab, Vector { x: -1.0 })
  match hand {
    :key => tab.key_down("left")
    :mouse => hold_pointer(tab, Vector { x: -1.0 })
    :finger => tab.finger_down(canvas, left.x, left.y)
  }
}

type Timing = in_kitchen | before_pause | in_pause | after_another

test "whatever is held down steers, whenever it was pressed" {
  set_time_limit(3m)
  (hand, timing) = (each(Hand.all), each(Timing.all))
  tab = open_game()
  if timing == :in_kitchen { hold_left(tab, hand) }
  tab.press_in("Into the oven", "enter")
  if timing == :before_pause { hold_left(tab, hand) }
  tab.press("escape")
  if timing == :in_pause { hold_left(tab, hand) }

  // A press on the cake ends the pause by itself.
  if tab.is_visible("Keep baking") { tab.press("escape") }
  if timing == :after_another {
    right = pixel_at(tab, Vector { x: 1.0 })
    tab.finger_down(canvas, right.x, right.y, finger: 2)
    hold_left(tab, hand)
    tab.finger_up(finger: 2)
  }

  expect becomes_true(20s, () => not is_swimming(tab))
  expect text_of(tab, ".whereabouts strong") == "Bell"
}

test "whatever is let go during a pause stops steering" {
  set_time_limit(3m)
  hand = each(Hand.all)
  tab = start_baking("Plain Sponge")
  hold_left(tab, hand)
  tab.press("escape")
  match hand {
    :key => tab.key_up("left")
    :mouse => tab.pointer_up()
    :finger => tab.finger_up()
  }

  tab.press("escape")
  wait(20s)
  expect is_swimming(tab)
}

// The browser's menu swallows the release, as after Ctrl and a click on a Mac.
test "a press that opens the browser's menu doesn't take the steering from the keys" {
  set_time_limit(3m)
  tab = open_game()
  hold_pointer(tab, Vector { x: 1.0 })
  tab.fire_event(canvas, "contextmenu")
  tab.press_in("Into the oven", "enter")
  tab.key_down("left")
  expect becomes_true(20s, () => not is_swimming(tab))
  expect text_of(tab, ".whereabouts strong") == "Bell"
}

test "Space takes the bean further than it can swim in the time" {
  set_time_limit(3m)
  is_wriggling = each(false, true)
  tab = start_baking("Plain Sponge")
  hold_pointer(tab, Vector {})
  wait(4s)
  tab.pointer_up()
  tab.key_down("up")
  if is_wriggling { tab.press("space") }
  wait(750ms)
  far_ahead = List.filled_by(60, probe => {
    Vector { x: 0.02 * F64(probe % 15 - 7), y: -0.2 - 0.03 * F64(probe / 15) }
  })

  expect far_ahead.any(point => shows_bean_at(tab, point)) == is_wriggling
}

// Nothing else in fresh batter has more blue in it than green.
fn find_pearl(tab: BrowserTab) -> Vector {
  for radius in [0.5, 0.55, 0.6, 0.45, 0.65, 0.4] {
    for step in 0..70 {
      point = toward(tau * F64(step) / 70.0) * radius
      color = color_at(tab, point)
      if color.b > color.g + 5 { return point }
    }
  }

  panic("no pearl is showing")
}

test "swimming to a pearl in the picture gathers it" {
  set_time_limit(3m)
  tab = open_game()
  wait(500ms)
  pearl = find_pearl(tab)
  tab.click("Into the oven")
  expect tab.name_of(css(".pearls")) == "0 of 5 pearls"
  hold_pointer(tab, pearl)
  expect becomes_true(15s, () => tab.count(css(".gathered")) == 1)
  expect tab.name_of(css(".pearls")) == "1 of 5 pearls"
}

test "P and B do nothing with Alt or Meta held" {
  set_time_limit(3m)
  tab = start_baking("Plain Sponge")
  wait(1s)
  for keys in ["alt+p", "alt+b", "meta+p", "meta+b"] {
    tab.press(keys)
    expect tab.is_visible("Pause") and tab.is_enabled("Double back")
  }
}
