// Doubling back, on the page.
import math { tau }
import test_tabs { BrowserTab, becomes_true, css, wait }
import ./oven/bake { Bake }
import ./oven/skewer { patch_of }
import ./oven/swimmer { Steering }
import ./oven/vector { Vector, toward }
import ./stars { decide, stars_for }
import ./support/choosing_cakes { bake_one, poured_cake }
import ./support/measuring_windows { buttons_cover_nothing, shows, window_of }
import ./support/playing {
  hold_pointer, holiday_after, open_game, serve_and_skip, settle, start_baking, wait_until,
}
import ./support/reading_pictures { canvas, colors_at, find_bean, look_closely, pixel_at }
import ./support/reading_words { emblems, text_of }
import ./support/saved_scores { saved_holiday }

with test_tabs

// A copy of a cake, as the page's frames leave it at this time.
fn played(take bake: Bake, time: Int, steering: Steering = :drift) -> Bake {
  while bake.cake.batter.now < time { bake.advance(250, steering) }
  bake
}

// Whether nothing happens to a drifting bean, which ends up well away from where it was.
fn drifts_quietly(bake: Bake, time: Int) -> Bool {
  later = played(bake, time)
  later.history.is_empty() and later.bean().distance_to(played(bake, time - 3000).bean()) > 0.2
}

// Whether there's violet on every side of a point, between these distances from it.
fn has_violet_round(tab: BrowserTab, center: Vector, from: F64, to: F64) -> Bool {
  List.filled_by(8, side => toward(tau * F64(side) / 8.0)).all(outward => {
    points = List.filled_by(12, step => center + outward * (from + (to - from) * F64(step) / 11.0))
    colors_at(tab, points).any(color => color.b > color.g + 8 and color.r < 215)
  })
}

fn shows_outline_at(tab: BrowserTab, point: Vector) -> Bool {
  has_violet_round(tab, point, 0.02, 0.065)
}

// The oven is paused for a frame, so that the picture catches up while nothing moves.
fn is_bean_at(tab: BrowserTab, point: Vector) -> Bool {
  tab.press("p")
  wait(250ms)
  found = find_bean(tab, point, 0.07, 0.01)
  tab.press("p")
  found.distance_to(point) < 0.012
}

test "B at 8 seconds takes the bean to the outline, where it was at 5, and only once" {
  set_time_limit(3m)
  tab = open_game()
  bake = bake_one(tab, :single(:sponge), bake => {
    drifts_quietly(bake, 8000)
      and played(bake, 5000).cake.bean_slice() != played(bake, 8000).cake.bean_slice()
  })

  (then, now) = (played(bake, 5000), played(bake, 8000))
  wait_until(tab, 5000)
  expect is_bean_at(tab, then.bean())
  wait_until(tab, 8000)
  expect is_bean_at(tab, now.bean()) and shows_outline_at(tab, then.bean())
  expect text_of(tab, ".whereabouts strong") == emblems[now.cake.bean_slice()]

  tab.press("b")
  expect is_bean_at(tab, then.bean())
  expect text_of(tab, "[role=timer]") == "52 s" and tab.is_disabled("Double back")
  expect text_of(tab, ".whereabouts strong") == emblems[then.cake.bean_slice()]

  var later = copy now
  later.double_back()
  later = played(later, 10_500)
  wait_until(tab, 10_500)
  expect not shows_outline_at(tab, played(bake, 7500).bean())
  tab.press("b")
  expect is_bean_at(tab, later.bean()) and tab.is_disabled("Double back")

  settle(tab)
  serve_and_skip(tab)
  tab.click("Bake it again")
  wait_until(tab, 2000)
  tab.click("Double back")
  expect is_bean_at(tab, poured_cake(tab, :sponge).bean()) and tab.is_disabled("Double back")
}

test "one second in, the button takes the bean to where it started, and a held key steers on" {
  set_time_limit(3m)
  tab = open_game()
  left = Steering.along(Vector { x: -1.0 })
  bake = bake_one(
    tab,
    :single(:sponge),
    bake => played(bake, 1000, steering: left).bean().x < bake.bean().x - 0.1,
  )
  tab.key_down("left")
  wait_until(tab, 1000)
  tab.click("Double back")
  expect tab.is_focused(css("canvas")) and is_bean_at(tab, bake.bean())

  var later = played(bake, 1000, steering: left)
  later.double_back()
  later = played(later, 2000, steering: left)
  wait_until(tab, 2000)
  expect is_bean_at(tab, later.bean())
  tab.key_up("left")
  wait_until(tab, 4000)
  expect is_bean_at(tab, played(later, 4000).bean())
}

test "B does nothing in a pause, and a pause is no part of the three seconds" {
  set_time_limit(3m)
  tab = open_game()
  bake = bake_one(tab, :single(:sponge), bake => drifts_quietly(bake, 7000))
  wait_until(tab, 6000)
  tab.click("Pause")
  wait(10s)
  tab.key_down("b")
  tab.click("Keep baking")
  tab.key_repeat("b")
  tab.key_up("b")
  expect is_bean_at(tab, played(bake, 6000).bean()) and tab.is_enabled("Double back")
  wait_until(tab, 7000)
  tab.press("b")
  expect is_bean_at(tab, played(bake, 4000).bean())
}

// Drifts for seven and a half seconds, and then swims to the pearl that's nearest the middle.
fn fetch_pearl(poured: Bake, time: Int) -> Bake {
  var bake = played(poured, 7500)
  bake.wriggle(:to(poured.pearls[4]))
  played(bake, time, steering: :to(poured.pearls[4]))
}

fn shows_pearl_at(tab: BrowserTab, point: Vector) -> Bool {
  colors_at(tab, [point]).all(color => color.b > color.g + 5)
}

test "a pearl that has been gathered and a glimpse that has come are both kept" {
  set_time_limit(3m)
  tab = open_game()
  bake = bake_one(tab, :single(:sponge), bake => {
    history = fetch_pearl(bake, 11_000).history
    history.map(happening => happening.event) == [:wriggled, :gathered]
      and 8500 < history[1].time < 9500
  })

  wait_until(tab, 7500)
  expect shows_pearl_at(tab, bake.pearls[4])
  hold_pointer(tab, bake.pearls[4])
  wait_until(tab, 11_000)
  note = text_of(tab, ".seen")
  tab.press("b")
  expect is_bean_at(tab, fetch_pearl(bake, 8000).bean()) and not shows_pearl_at(tab, bake.pearls[4])
  expect tab.name_of(css(".pearls")) == "1 of 5 pearls"
  expect note.starts_with("Pip is") and text_of(tab, ".seen") == note
  expect text_of(tab, ".unseen") == "A glimpse in 9 s, or ride a bubble to peek|Still a secret"
}

table Key | direction: Vector {
  up      | Vector { y: -1.0 }
  down    | Vector { y: 1.0 }
  left    | Vector { x: -1.0 }
  right   | Vector { x: 1.0 }
}

// The plain player doubles back after a second, and then goes for the pearls by the arrow keys.
// Returns the keys that it holds in each frame if that wins three stars.
fn keys_for_three_stars(poured: Bake) -> List<List<Key>>? {
  var bake = played(poured, 1000), frames = List<List<Key>>()
  bake.double_back()
  while not bake.cake.is_bean_set() {
    heading = decide(bake, true).heading_from(bake.bean())
    keys = Key.all.filter(key => key.direction.x * heading.x + key.direction.y * heading.y > 0.38)
    var direction = Vector {}
    for key in keys { direction += key.direction }
    bake.advance(250, :along(direction))
    frames.push(keys)
  }

  if stars_for(bake).size == 3 { frames } else { none }
}

test "doubling back on night 1 costs no star, and can be done again on night 2" {
  set_time_limit(3m)
  tab = holiday_after([])
  bake = bake_one(tab, :night(:papa), bake => keys_for_three_stars(bake) is not none)
  wait_until(tab, 1000)
  tab.press("b")
  expect tab.is_disabled("Double back")
  var held = List<Key>()
  for keys in keys_for_three_stars(bake) else panic("this cake was picked for that") {
    for key in held.filter(key => not keys.has(key)) { tab.key_up(key.name) }
    for key in keys.filter(key => not held.has(key)) { tab.key_down(key.name) }
    held = keys
    wait(250ms)
  }

  for key in held { tab.key_up(key.name) }
  expect becomes_true(10s, () => tab.is_visible("Serve the cake"))
  serve_and_skip(tab)
  expect text_of(tab, "h1") == "Papa wears the crown!" and tab.count(css(".stars li.won")) == 3
  expect saved_holiday(tab).stars() == 3

  tab.click("Next night")
  second = bake_one(tab, :night(:mama), poured => drifts_quietly(poured, 3000))
  wait_until(tab, 3000)
  tab.press("b")
  expect is_bean_at(tab, second.bean())
}

// Swims to the middle, doubles back at 2 seconds, and swims as it's told for one more.
fn set_out_twice(take bake: Bake, steering: Steering) -> Bake {
  bake.wriggle(:to(Vector {}))
  bake = played(bake, 2000, steering: :to(Vector {}))
  bake.double_back()
  played(bake, 3000, steering: steering)
}

test "on a phone, a second finger can tap the button, and the first goes on steering" {
  set_time_limit(3m)
  (width, height) = each((375, 667), (667, 375))
  tab = holiday_after([:papa, :juno, :pip, :nana, none, :mama], has_touch: true)
  window = window_of(tab, width, height)
  bake = bake_one(tab, :night(:bruno), bake => {
    steered = set_out_twice(bake, :to(Vector {}))
    steered.history.size == 2
      and steered.bean().distance_to(set_out_twice(bake, :drift).bean()) > 0.1
  })

  expect shows(tab, window, ["Double back", "Pause"]) and buttons_cover_nothing(tab)
  middle = pixel_at(tab, Vector {})
  tab.finger_down(canvas, middle.x, middle.y)
  wait_until(tab, 2000)
  tab.finger_down("Double back", 15.0, 15.0, finger: 2)

  // A finger that slips a little mustn't start a pinch, which would end the steering.
  slip = tab.bounding_box("Double back").x - tab.bounding_box(css(".favorite")).x + 35.0
  tab.finger_move(css(".favorite"), slip, 20.0, finger: 2)
  tab.finger_up(finger: 2)
  expect tab.is_disabled("Double back") and is_bean_at(tab, bake.bean())
  wait_until(tab, 3000)
  expect is_bean_at(tab, set_out_twice(bake, :to(Vector {})).bean())
}

test "a double click on Keep baking doesn't double back, and one tap on the button does" {
  set_time_limit(3m)
  tab = open_game(has_touch: true)
  tab.click("Into the oven")
  button = tab.bounding_box("Double back")
  tab.click("Pause")
  wait(1s)
  x = button.x + button.width / 2.0 - tab.bounding_box("Keep baking").x
  expect x > 0.0
  tab.point_at("Keep baking", x, 15.0)
  tab.double_click("Keep baking")
  wait(1s)
  expect tab.is_enabled("Double back")
  tab.tap("Double back")
  expect tab.is_disabled("Double back")
}

test "while the bean's old place is set, there's no outline, and B doesn't use it up" {
  set_time_limit(3m)
  tab = holiday_after([:papa])
  sets_at = patch_of(bake_one(tab, :night(:mama), bake => patch_of(bake).sets_at < 19_000)).sets_at
  hold_pointer(tab, Vector {})
  wait_until(tab, sets_at - 2500)
  tab.pointer_up()
  hold_pointer(tab, Vector { x: 0.35 })
  wait_until(tab, sets_at - 400)
  expect tab.is_enabled("Double back") and shows_outline_at(tab, Vector {})
  wait_until(tab, sets_at)
  expect tab.is_disabled("Double back") and not shows_outline_at(tab, Vector {})
  tab.press("b")
  expect tab.has_text(css(".whereabouts"), "swimming")
  wait_until(tab, sets_at + 3000)
  expect tab.is_enabled("Double back")
}

test "a ripple spreads from where the bean arrives" {
  set_time_limit(3m)
  tab = open_game()
  bake = bake_one(tab, :single(:sponge), bake => drifts_quietly(bake, 3000))
  look_closely(tab)
  wait_until(tab, 3000)
  expect not has_violet_round(tab, bake.bean(), 0.1, 0.12)
  tab.press("b")
  wait(250ms)
  expect has_violet_round(tab, bake.bean(), 0.1, 0.12)
}

test "a bean that's baked in can't double back" {
  set_time_limit(3m)
  tab = start_baking("Plain Sponge")
  tab.key_down("left")
  expect becomes_true(20s, () => tab.has_text(css(".whereabouts"), "baked into"))
  expect tab.is_disabled("Double back")
  tab.press("b")
  expect text_of(tab, ".whereabouts").starts_with("You’re baked into")
}

test "the how-to tells of doubling back, and B does nothing in the kitchen" {
  set_time_limit(3m)
  tab = open_game()
  expect tab.has_text(css(".how-to"), "Double back three seconds, once in each cake, with B")
  tab.press("b")
  tab.click("Into the oven")
  expect tab.is_enabled("Double back")
}
