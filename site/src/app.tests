import test_tabs { css, wait }
import ./oven/vector { Vector }
import ./support/playing { hold_pointer, open_game, start_baking }
import ./support/reading_pictures { canvas, color_at, shows_bean_at }
import ./support/reading_words { text_of }
import ./support/saved_scores { stars_key }

with test_tabs

test "nothing bakes until the cake goes into the oven" {
  set_time_limit(3m)
  tab = open_game()
  wait(5s)
  tab.click("Pandoro, 0 stars")
  expect tab.is_visible("Uncle Bruno is new to the family, and still knocks before he comes in.")
  tab.click("Into the oven")
  expect text_of(tab, ".favorite hgroup") == "Crown Uncle Bruno Pandoro, cut in 8"
  expect text_of(tab, "[role=timer]") == "55 s"
  wait(3500ms)
  expect text_of(tab, "[role=timer]") == "52 s"
}

test "the how-to says that a finger can steer" {
  set_time_limit(3m)
  expect open_game().has_text(css(".how-to"), "hold a finger or the pointer on the cake")
}

test "the cake browns from the tin inward" {
  set_time_limit(3m)
  tab = start_baking("Plain Sponge")
  (edge, middle) = (Vector { y: -0.88 }, Vector { y: -0.06 })
  wait(1s)
  expect color_at(tab, edge).r > 235
  wait(25s)
  expect color_at(tab, edge).r < 220 and color_at(tab, middle).r > 235
}

test "the bean swims to a held pointer" {
  set_time_limit(3m)
  tab = start_baking("Plain Sponge")
  hold_pointer(tab, Vector { x: -0.3 })
  wait(9s)
  expect text_of(tab, ".whereabouts") == "You’re swimming in the Bell slice."
  expect [-0.02, 0.0, 0.02].any(aside => shows_bean_at(tab, Vector { x: aside - 0.3 }))

  // The Bell's badge is on the left, and is the only one that's lit.
  badges = [Vector { y: -1.135 }, Vector { x: 1.135 }, Vector { y: 1.135 }, Vector { x: -1.135 }]
  expect badges.map(badge => shows_bean_at(tab, badge)) == [false, false, false, true]
}

test "a held key swims the bean into the crust, where it's baked in" {
  set_time_limit(3m)
  (key, emblem) = each(("up", "Star"), ("d", "Moon"), ("down", "Heart"), ("a", "Bell"))
  tab = start_baking("Plain Sponge")
  hold_pointer(tab, Vector {})
  wait(5s)
  tab.pointer_up()
  tab.key_down(key)
  tab.press("space")
  wait(14s)
  expect text_of(tab, ".whereabouts") == "You’re baked into the {emblem} slice."
}

test "pausing stops the oven until the player carries on" {
  set_time_limit(3m)
  tab = start_baking("Brioche")
  seed = tab.attribute(canvas, "data-seed")
  wait(2500ms)
  tab.press("escape")
  wait(10s)
  expect text_of(tab, "[role=timer]") == "58 s" and tab.is_focused("Keep baking")
  tab.press("enter")
  wait(2s)
  expect text_of(tab, "[role=timer]") == "56 s" and not tab.is_visible("Keep baking")
  expect seed is not none and tab.attribute(canvas, "data-seed") == seed
}

test "leaving the tab pauses the oven" {
  set_time_limit(3m)
  tab = start_baking("Brioche")
  tab.hide()
  wait(5s)
  tab.show()
  expect tab.is_visible("Keep baking")
  tab.click("Leave this cake")
  expect tab.is_visible("Into the oven")
}

test "saved stars that make no sense are ignored" {
  set_time_limit(3m)
  tab = open_game()
  tab.store(:local, stars_key, `{"best":{"roscon":3}}`)
  expect tab.is_visible("Roscón, 3 stars")
  tab.store(:local, stars_key, `{"best":{"roscon":99}}`)
  tab.reload()
  expect tab.is_visible("Roscón, 0 stars")
}

test "the sound can be turned off, and stays off" {
  set_time_limit(3m)
  tab = open_game()
  expect tab.attribute("Sound", "aria-pressed") == "true"
  tab.click("Sound")
  tab.reload()
  expect tab.attribute("Sound", "aria-pressed") == "false"
}
