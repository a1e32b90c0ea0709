// Pausing a bake, and carrying on.
import test_tabs { wait }
import ./rules/holiday { holiday_of }
import ./support/playing { holiday_after, start_baking }
import ./support/reading_pictures { canvas }
import ./support/reading_words { text_of }
import ./support/saved_scores { saved_holiday }

with test_tabs

test "pausing stops the oven until the player carries on" {
  set_time_limit(3m)
  tab = start_baking("Brioche")
  seed = tab.attribute(canvas, "data-seed")
  wait(2500ms)
  tab.press("escape")
  wait(10s)
  expect text_of(tab, "[role=timer]") == "58 s" and tab.is_focused("Keep baking")
  tab.press("enter")
  wait(2s)
  expect text_of(tab, "[role=timer]") == "56 s" and not tab.is_visible("Keep baking")
  expect seed is not none and tab.attribute(canvas, "data-seed") == seed
}

test "leaving the tab pauses the oven" {
  set_time_limit(3m)
  tab = start_baking("Brioche")
  tab.hide()
  wait(5s)
  tab.show()
  expect tab.is_visible("Keep baking")
  tab.click("Leave this cake")
  expect tab.is_visible("Into the oven")
}

test "holding P down pauses once, however often it repeats" {
  set_time_limit(3m)
  tab = start_baking("Plain Sponge")
  tab.key_down("p")
  expect tab.is_visible("Keep baking")
  for _ in 0..3 {
    tab.key_repeat("p")
    expect tab.is_visible("Keep baking")
  }
}

test "the pause warns that leaving crowns nobody, and it doesn't" {
  set_time_limit(3m)
  tab = holiday_after([:papa])
  tab.click("Into the oven")
  tab.click("Pause")
  expect text_of(tab, ".caution") == "Leave or reload, and tonight crowns nobody."
  tab.click("Leave this cake")
  expect text_of(tab, "h1") == "Night 3 of 12" and saved_holiday(tab) == holiday_of([:papa, none])
}
