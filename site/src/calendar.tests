import json
import test_tabs { BoundingBox, BrowserTab, becomes_true, css, wait }
import ./rules/family { Guest }
import ./rules/holiday { StarCount, holiday_of }
import ./support/choosing_cakes { bake_one, rim_for, starts_in_slice_of }
import ./support/measuring_windows { is_within }
import ./support/playing { bake_for, holiday_after, open_game, play_night, serve_and_skip, settle }
import ./support/reading_pictures { bearing, shows_crown_on }
import ./support/reading_words { names_in, text_of }
import ./support/saved_scores { best_win_key, holiday_key, save_holiday, saved_holiday, stars_key }

with test_tabs

fn choices(tab: BrowserTab) -> List<Text> { tab.texts(css(".family button:enabled")) }

test "case 1: Papa is chosen and crowned on night 1, and the single cake's best stays as it was" {
  set_time_limit(3m)
  tab = open_game()
  tab.store(:local, stars_key, `{"best":{"sponge":1}}`)
  tab.click("The Twelve Nights")
  expect text_of(tab, "hgroup")
    == "Night 1 of 12 Plain Sponge, cut in 4. Who’s your favorite tonight?"
  expect choices(tab) == Guest.all.map(guest => Text(guest.title))
  bake = bake_one(tab, :night(:papa), bake => starts_in_slice_of(bake, :papa))
  expect text_of(tab, "hgroup") == "Crown Papa Night 1: Plain Sponge, cut in 4"
  settle(tab, at: rim_for(bake, :papa))
  expect names_in(tab, ".line").size == 4 and tab.name_of(css(".line .chosen")) == "Papa"
  expect tab.has_text(css(".answer"), "Papa gets the")
  expect not saved_holiday(tab).is_crowned(:papa)

  serve_and_skip(tab)
  expect text_of(tab, "h1") == "Papa wears the crown!" and tab.count(css(".stars li.won")) == 2
  expect text_of(tab, ".standing") == "7 guests to crown, and 11 nights left."
  expect names_in(tab, ".line").filter(name => name.contains("crowned")) == ["Papa (crowned)"]
  expect tab.texts(css(".panel button")) == ["Next night", "Back to the kitchen"]
  expect saved_holiday(tab) == holiday_of([:papa], stars: [2])

  tab.click("Next night")
  expect text_of(tab, "hgroup").starts_with("Night 2 of 12 Brioche")
  expect choices(tab) == ["Pip", "Nana", "Grandpa", "Mama", "Aunt Odile", "Uncle Bruno", "Juno"]
  expect tab.is_disabled("Papa (crowned)") and tab.count(css(".family .crown")) == 1
  tab.click("Back to the kitchen")
  expect tab.is_visible("Plain Sponge, 1 star") and tab.is_visible("Night 2 is next.")
}

test "case 2: someone else's find crowns them with no stars, and a second find crowns nobody new" {
  set_time_limit(3m)
  (finder, ending, left) = each(
    (Guest.pip, "Pip wears the crown! But you were hoping for Juno.", 6),
    (Guest.papa, "Papa finds it again! That crowns nobody new.", 7),
  )

  tab = holiday_after([:papa], stars: [2])
  play_night(tab, :juno, finder)
  expect text_of(tab, "hgroup") == ending and tab.count(css(".stars")) == 0
  expect saved_holiday(tab) == holiday_of([:papa, finder], stars: [2, 0])
  tab.click("Next night")
  expect choices(tab).size == left and tab.attribute("Juno", "aria-pressed") == "true"
}

test "a single cake leaves the holiday as it was" {
  set_time_limit(3m)
  tab = holiday_after([:papa], stars: [2])
  tab.click("Back to the kitchen")
  tab.click("Into the oven")
  expect text_of(tab, "hgroup") == "Crown Nana Brioche, cut in 5"
  tab.click("Pause")
  expect tab.count(css(".caution")) == 0
  tab.click("Keep baking")
  settle(tab)
  serve_and_skip(tab)
  expect tab.is_visible("Bake it again") and saved_holiday(tab) == holiday_of([:papa], stars: [2])
}

fn night_after_reload(tab: BrowserTab) -> Text {
  tab.reload()
  tab.set_frame_rate(4)
  tab.click("The Twelve Nights")
  text_of(tab, "h1")
}

test "case 7: a night is spent in the oven, and its crown and stars stand from the serving" {
  set_time_limit(3m)
  tab = holiday_after([:papa, :juno])
  expect night_after_reload(tab) == "Night 3 of 12"
  tab.click("Into the oven")
  wait(2s)
  expect night_after_reload(tab) == "Night 4 of 12"
  expect saved_holiday(tab) == holiday_of([:papa, :juno, none])

  bake_for(tab, :night(:mama), :mama)
  tab.click("Serve the cake")
  wait(1s)
  expect text_of(tab, "h1") == "Who has the bean?"
  expect night_after_reload(tab) == "Night 5 of 12" and tab.is_disabled("Mama (crowned)")
  expect saved_holiday(tab) == holiday_of([:papa, :juno, none, :mama], stars: [0, 0, 0, 2])
}

test "the pause warns that leaving crowns nobody, and it doesn't" {
  set_time_limit(3m)
  tab = holiday_after([:papa])
  tab.click("Into the oven")
  tab.click("Pause")
  expect text_of(tab, ".caution") == "Leave or reload, and tonight crowns nobody."
  tab.click("Leave this cake")
  expect text_of(tab, "h1") == "Night 3 of 12" and saved_holiday(tab) == holiday_of([:papa, none])
}

// Two tabs that both offered night 5. The first has baked its cake, for Mama, and not served it.
fn two_tabs() -> (BrowserTab, BrowserTab) {
  first = holiday_after([:papa, :juno, :pip, :nana])
  second = open_game()
  second.click("The Twelve Nights")
  second.click("Mama")
  expect text_of(first, "h1") == "Night 5 of 12" and text_of(second, "h1") == "Night 5 of 12"
  bake = bake_one(first, :night(:mama), bake => starts_in_slice_of(bake, :mama))
  expect text_of(second, "hgroup").starts_with("Night 6 of 12 Kugelhopf")
  settle(first, at: rim_for(bake, :mama))
  (first, second)
}

test "case 7: a cake doesn't count once another tab has begun the next night" {
  set_time_limit(3m)
  (first, second) = two_tabs()
  second.click("Into the oven")
  expect text_of(second, "hgroup") == "Crown Mama Night 6: Kugelhopf, cut in 8"
  before = saved_holiday(first)
  serve_and_skip(first)
  expect text_of(first, "hgroup")
    == "Mama finds the bean But this cake didn’t count, since the holiday has moved on in another tab."
  expect first.count(css(".stars")) == 0 and saved_holiday(first) == before
  expect before.nights.size == 6 and before.uncrowned().size == 4 and before.stars() == 0

  wait(2s)
  seats = List.filled_by(8, place => bearing(F64(place), 8) * 1.02)
  expect not seats.any(seat => shows_crown_on(first, seat))

  // The first tab can't give up the second's cake either.
  first.reload()
  expect saved_holiday(second) == before
}

test "after a cake that didn't count, the next one in the same tab does" {
  set_time_limit(3m)
  first = holiday_after([:pip, :nana])
  bake_for(first, :night(:mama), :mama)
  second = open_game()
  second.click("The Twelve Nights")
  expect text_of(second, "h1") == "Night 4 of 12"
  second.click("Into the oven")
  second.click("Pause")
  second.click("Leave this cake")
  second.close()
  serve_and_skip(first)
  expect first.has_text(css("hgroup"), "didn’t count")

  first.click("Next night")
  expect text_of(first, "h1") == "Night 5 of 12"
  play_night(first, :papa, :papa)
  expect text_of(first, "hgroup")
    == "Papa wears the crown! What luck, everyone says. You know better."
  expect saved_holiday(first).crowned_on(:papa) == 5 and not saved_holiday(first).is_crowned(:mama)
}

test "a tab that hasn't heard of the latest night bakes nothing, and offers the next" {
  set_time_limit(3m)
  tab = holiday_after([:pip, :nana])
  latest = holiday_of([:pip, :nana, :mama])
  tab.store(:local, holiday_key, json.encode(latest), is_heard: false)
  expect text_of(tab, "h1") == "Night 3 of 12"
  tab.click("Into the oven")
  expect tab.count(css("progress")) == 0 and saved_holiday(tab) == latest
  expect text_of(tab, "hgroup").starts_with("Night 4 of 12 Roscón")
}

test "a cake counts while another tab only offers the next night, which is then seated afresh" {
  set_time_limit(3m)
  (first, second) = two_tabs()
  serve_and_skip(first)
  expect text_of(first, "h1") == "Mama wears the crown!" and second.is_disabled("Mama (crowned)")
  first.close()
  second.click("Into the oven")
  expect text_of(second, "h1") == "Crown Grandpa"
  expect becomes_true(8s, () => second.count(css(".seen")) > 0)
  expect names_in(second, ".line")[0].starts_with("Mama")
}

test "a second press of Next night doesn't spend the night" {
  set_time_limit(3m)
  tab = holiday_after([])
  play_night(tab, :papa, :papa)
  tab.press("enter")
  tab.press("enter")
  expect text_of(tab, "h1") == "Night 2 of 12" and saved_holiday(tab).nights.size == 1
}

test "a second click of Next night doesn't spend the night, where it lands on Into the oven" {
  set_time_limit(3m)
  tab = holiday_after([:papa, :juno])
  heights = List.filled_by(12, step => 400 + 50 * step)
  ovens = heights.map(height => {
    tab.resize(900, height)
    tab.bounding_box("Into the oven")
  })

  save_holiday(tab, [:papa])
  tab.resize(900, 420)
  play_night(tab, :juno, :juno)
  for index, height in heights {
    tab.resize(900, height)
    next = tab.bounding_box("Next night")
    middle = BoundingBox {
      x: next.x + next.width / 2.0,
      y: next.y + next.height / 2.0,
      width: 1.0,
      height: 1.0,
    }

    if is_within(middle, ovens[index]) {
      tab.double_click("Next night")
      expect text_of(tab, "h1") == "Night 3 of 12" and saved_holiday(tab).nights.size == 2
      return
    }
  }

  panic("the two buttons never line up")
}

test "the longest holiday can be played from the first night to a win on the twelfth" {
  set_time_limit(5m)
  tab = holiday_after([])
  var uncrowned: List<Guest> = Guest.all[..]
  for night in 1..=12 {
    expect text_of(tab, "h1") == "Night {night} of 12"
    if night is 6 | 8 | 9 | 11 {
      tab.click("Into the oven")
      tab.click("Pause")
      tab.click("Leave this cake")
    } else {
      favorite = uncrowned.remove(0)
      play_night(tab, favorite, favorite)
      tab.click(if night < 12 { "Next night" } else { "Celebrate" })
    }
  }

  expect tab.texts(css(".family small")) == [1, 2, 3, 4, 5, 7, 10, 12].map(night => "Night {night}")
  expect text_of(tab, ".total") == "16 stars"
    and best_in_kitchen(tab) == "Best: 12 nights, 16 stars"
}

test "case 6: the holiday goes on with five nights for five guests, and is lost on night 8" {
  set_time_limit(3m)
  tab = holiday_after([:papa, :juno, :pip, :pip, none, :papa, :juno], stars: [3, 1])
  tab.store(:local, best_win_key, `{"win":{"nights":11,"stars":2}}`)
  expect text_of(tab, "h1") == "Night 8 of 12"
  expect text_of(tab, ".standing") == "5 guests to crown, and 5 nights left."
  play_night(tab, :mama, :juno)
  tab.click("See the end")
  expect text_of(tab, "h1") == "The holiday is lost" and text_of(tab, ".total") == "4 stars"
  expect tab.texts(css(".family li")) == [
    "Pip Night 3", "Nana No crown", "Grandpa No crown", "Mama No crown", "Papa Night 1",
    "Aunt Odile No crown", "Uncle Bruno No crown", "Juno Night 2",
  ]

  expect tab.count(css(".family .crown")) == 3 and not tab.is_visible("Into the oven")
  tab.click("Back to the kitchen")
  expect text_of(tab, ".holiday small") == "See how it ended. Best: 11 nights, 2 stars"
}

test "if the browser can't save, the page says so, and the holiday goes on in this tab" {
  set_time_limit(3m)
  tab = holiday_after([:papa])
  tab.set_storage_full(true)
  play_night(tab, :juno, :juno)
  expect text_of(tab, "h1") == "Juno wears the crown!"
  expect tab.is_visible("Your changes couldn't be saved on this device.")
  expect text_of(tab, ".standing") == "6 guests to crown, and 10 nights left."
}

// Grandpa is the last to be crowned, and wins two stars.
fn win_after(tab: BrowserTab, finders: [Guest?], stars: [StarCount]) {
  save_holiday(tab, finders, stars: stars)
  tab.click("The Twelve Nights")
  play_night(tab, :grandpa, :grandpa)
  expect text_of(tab, ".standing") == "All eight are crowned!" and not tab.is_visible("Next night")
  tab.click("Celebrate")
}

fn best_in_kitchen(tab: BrowserTab) -> Text {
  tab.click("Back to the kitchen")
  text_of(tab, ".best")
}

test "case 5: a win shows each guest's night, and the kitchen keeps the best" {
  set_time_limit(3m)
  tab = open_game()
  expect tab.count(css(".best")) == 0
  finders: List<Guest?> = [:papa, :juno, :pip, :nana, :mama, :papa, :odile, :bruno]
  win_after(tab, finders, [3, 3, 3, 3, 2, 0, 2, 2])
  expect text_of(tab, "hgroup") == "The whole family is crowned! You did it in 9 nights."
  expect tab.texts(css(".family li")) == [
    "Pip Night 3", "Nana Night 4", "Grandpa Night 9", "Mama Night 5", "Papa Night 1",
    "Aunt Odile Night 7", "Uncle Bruno Night 8", "Juno Night 2",
  ]

  expect text_of(tab, ".total") == "20 stars" and tab.count(css(".family .crown")) == 8
  expect best_in_kitchen(tab) == "Best: 9 nights, 20 stars" and tab.is_visible("Pandoro, 0 stars")
  win_after(tab, finders + [none], [3, 3, 3, 3, 3, 0, 3, 3])
  expect text_of(tab, ".total") == "23 stars" and best_in_kitchen(tab) == "Best: 9 nights, 20 stars"
  win_after(tab, finders, [3, 3, 3, 3, 3, 0, 2, 2])
  expect best_in_kitchen(tab) == "Best: 9 nights, 21 stars"

  // A finished holiday is started over with no question, and the best outlasts it.
  tab.reload()
  tab.click("The Twelve Nights")
  tab.click("New holiday")
  expect text_of(tab, "h1") == "Night 1 of 12"
    and best_in_kitchen(tab) == "Best: 9 nights, 21 stars"
}

test "starting over asks first if the holiday is unfinished" {
  set_time_limit(3m)
  tab = holiday_after([:papa])
  tab.click("Start over")
  tab.click("Keep this one")
  expect text_of(tab, "h1") == "Night 2 of 12" and saved_holiday(tab) == holiday_of([:papa])
  tab.click("Start over")
  tab.click("Start a new one")
  expect text_of(tab, "h1") == "Night 1 of 12" and saved_holiday(tab).nights.is_empty()
  expect choices(tab).size == 8 and not tab.is_visible("Start over")
}

test "a cake doesn't count for a new holiday, even one that's on the same night" {
  set_time_limit(3m)
  first = holiday_after([])
  bake_for(first, :night(:mama), :mama)
  second = open_game()
  second.click("The Twelve Nights")
  second.click("Start over")
  second.click("Start a new one")
  second.click("Into the oven")
  serve_and_skip(first)
  expect first.has_text(css("hgroup"), "didn’t count")
  expect saved_holiday(first).awaits_a_cake() and saved_holiday(first).uncrowned().size == 8
}

test "a last chance that's baking in another tab isn't thrown away unasked, and can save the holiday" {
  set_time_limit(3m)
  first = holiday_after([none, none, none, none])
  bake_for(first, :night(:mama), :mama)
  second = open_game()
  second.click("The Twelve Nights")
  expect second.has_text(css("hgroup"), "Unless night 5’s cake is still baking in another tab")
  second.click("New holiday")
  second.click("Keep this one")
  serve_and_skip(first)
  expect first.is_visible("Next night") and text_of(second, "h1") == "Night 6 of 12"
}

test "a reload during the last chance loses the holiday" {
  set_time_limit(3m)
  tab = holiday_after([none, none, none, none])
  tab.click("Into the oven")
  expect night_after_reload(tab) == "The holiday is lost" and tab.count(css(".crown")) == 0
  tab.click("New holiday")
  expect text_of(tab, "h1") == "Night 1 of 12"
}

test "a saved holiday that can't be read gives way to a new one, and the other scores are kept" {
  set_time_limit(3m)
  tab = open_game()
  tab.store(:local, stars_key, `{"best":{"roscon":3}}`)
  tab.store(:local, best_win_key, `{"win":{"nights":9,"stars":20}}`)
  tab.store(
    :local,
    holiday_key,
    each(`{"nights":[`, `{"nights":[{"served":{"guest":"pip","stars":9}}]}`),
  )
  tab.reload()
  expect text_of(tab, ".holiday small")
    == "The saved one can’t be read. Begin a new one. Best: 9 nights, 20 stars"
  tab.click("The Twelve Nights")
  expect text_of(tab, ".caution") == "The saved holiday can’t be read, so this is a new one."
  tab.click("Into the oven")
  tab.reload()
  expect text_of(tab, ".holiday small") == "Night 2 is next. Best: 9 nights, 20 stars"
  expect tab.is_visible("Roscón, 3 stars")
}
