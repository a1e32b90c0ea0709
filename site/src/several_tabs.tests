// One holiday, open in two tabs.
import json
import test_tabs { BrowserTab, becomes_true, css, wait }
import ./rules/holiday { holiday_of }
import ./support/choosing_cakes { bake_one, rim_for, starts_in_slice_of }
import ./support/playing { bake_for, holiday_after, open_game, play_night, serve_and_skip, settle }
import ./support/reading_pictures { bearing, shows_crown_on }
import ./support/reading_words { names_in, text_of }
import ./support/saved_scores { holiday_key, saved_holiday }

with test_tabs

// Two tabs that both offered night 5. The first has baked its cake, for Mama, and not served it.
fn two_tabs() -> (BrowserTab, BrowserTab) {
  first = holiday_after([:papa, :juno, :pip, :nana])
  second = open_game()
  second.click("The Twelve Nights")
  second.click("Mama")
  expect text_of(first, "h1") == "Night 5 of 12" and text_of(second, "h1") == "Night 5 of 12"
  bake = bake_one(first, :night(:mama), bake => starts_in_slice_of(bake, :mama))
  expect text_of(second, "hgroup").starts_with("Night 6 of 12 Kugelhopf")
  settle(first, at: rim_for(bake, :mama))
  (first, second)
}

test "a cake counts while another tab only offers the next night, which is then seated afresh" {
  set_time_limit(3m)
  (first, second) = two_tabs()
  serve_and_skip(first)
  expect text_of(first, "h1") == "Mama wears the crown!" and second.is_disabled("Mama (crowned)")
  first.close()
  second.click("Into the oven")
  expect text_of(second, "h1") == "Crown Grandpa"
  expect becomes_true(8s, () => second.count(css(".seen")) > 0)
  expect names_in(second, ".line")[0].starts_with("Mama")
}

test "a cake doesn't count once another tab has begun the next night" {
  set_time_limit(3m)
  (first, second) = two_tabs()
  second.click("Into the oven")
  expect text_of(second, "hgroup") == "Crown Mama Night 6: Kugelhopf, cut in 8"
  before = saved_holiday(first)
  serve_and_skip(first)
  expect text_of(first, "hgroup")
    == "Mama finds the bean But this cake didn’t count, since the holiday has moved on in another tab."
  expect first.count(css(".stars")) == 0 and saved_holiday(first) == before
  expect before.nights.size == 6 and before.uncrowned().size == 4 and before.stars() == 0

  wait(2s)
  seats = List.filled_by(8, place => bearing(F64(place), 8) * 1.02)
  expect not seats.any(seat => shows_crown_on(first, seat))

  // The first tab can't give up the second's cake either.
  first.reload()
  expect saved_holiday(second) == before
}

test "after a cake that didn't count, the next one in the same tab does" {
  set_time_limit(3m)
  first = holiday_after([:pip, :nana])
  bake_for(first, :night(:mama), :mama)
  second = open_game()
  second.click("The Twelve Nights")
  expect text_of(second, "h1") == "Night 4 of 12"
  second.click("Into the oven")
  second.click("Pause")
  second.click("Leave this cake")
  second.close()
  serve_and_skip(first)
  expect first.has_text(css("hgroup"), "didn’t count")

  first.click("Next night")
  expect text_of(first, "h1") == "Night 5 of 12"
  play_night(first, :papa, :papa)
  expect text_of(first, "hgroup")
    == "Papa wears the crown! What luck, everyone says. You know better."
  expect saved_holiday(first).crowned_on(:papa) == 5 and not saved_holiday(first).is_crowned(:mama)
}

test "a tab that hasn't heard of the latest night bakes nothing, and offers the next" {
  set_time_limit(3m)
  tab = holiday_after([:pip, :nana])
  latest = holiday_of([:pip, :nana, :mama])
  tab.store(:local, holiday_key, json.encode(latest), is_heard: false)
  expect text_of(tab, "h1") == "Night 3 of 12"
  tab.click("Into the oven")
  expect tab.count(css("progress")) == 0 and saved_holiday(tab) == latest
  expect text_of(tab, "hgroup").starts_with("Night 4 of 12 Roscón")
}

test "a cake doesn't count for a new holiday, even one that's on the same night" {
  set_time_limit(3m)
  first = holiday_after([])
  bake_for(first, :night(:mama), :mama)
  second = open_game()
  second.click("The Twelve Nights")
  second.click("Start over")
  second.click("Start a new one")
  second.click("Into the oven")
  serve_and_skip(first)
  expect first.has_text(css("hgroup"), "didn’t count")
  expect saved_holiday(first).awaits_a_cake() and saved_holiday(first).uncrowned().size == 8
}

test "a last chance that's baking in another tab isn't thrown away unasked, and can save the holiday" {
  set_time_limit(3m)
  first = holiday_after([none, none, none, none])
  bake_for(first, :night(:mama), :mama)
  second = open_game()
  second.click("The Twelve Nights")
  expect second.has_text(css("hgroup"), "Unless night 5’s cake is still baking in another tab")
  second.click("New holiday")
  second.click("Keep this one")
  serve_and_skip(first)
  expect first.is_visible("Next night") and text_of(second, "h1") == "Night 6 of 12"
}
