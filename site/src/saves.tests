// What the browser keeps between visits, and what happens when it can't.
import test_tabs { css, wait }
import ./rules/holiday { holiday_of }
import ./support/playing { bake_for, holiday_after, night_after_reload, open_game, play_night }
import ./support/reading_words { text_of }
import ./support/saved_scores { best_win_key, holiday_key, saved_holiday, stars_key }

with test_tabs

test "saved stars that make no sense are ignored" {
  set_time_limit(3m)
  tab = open_game()
  tab.store(:local, stars_key, `{"best":{"roscon":3}}`)
  expect tab.is_visible("Roscón, 3 stars")
  tab.store(:local, stars_key, `{"best":{"roscon":99}}`)
  tab.reload()
  expect tab.is_visible("Roscón, 0 stars")
}

test "the sound can be turned off, and stays off" {
  set_time_limit(3m)
  tab = open_game()
  expect tab.attribute("Sound", "aria-pressed") == "true"
  tab.click("Sound")
  tab.reload()
  expect tab.attribute("Sound", "aria-pressed") == "false"
}

test "a night is spent in the oven, and its crown and stars stand from the serving" {
  set_time_limit(3m)
  tab = holiday_after([:papa, :juno])
  expect night_after_reload(tab) == "Night 3 of 12"
  tab.click("Into the oven")
  wait(2s)
  expect night_after_reload(tab) == "Night 4 of 12"
  expect saved_holiday(tab) == holiday_of([:papa, :juno, none])

  bake_for(tab, :night(:mama), :mama)
  tab.click("Serve the cake")
  wait(1s)
  expect text_of(tab, "h1") == "Who has the bean?"
  expect night_after_reload(tab) == "Night 5 of 12" and tab.is_disabled("Mama (crowned)")
  expect saved_holiday(tab) == holiday_of([:papa, :juno, none, :mama], stars: [0, 0, 0, 2])
}

test "a reload during the last chance loses the holiday" {
  set_time_limit(3m)
  tab = holiday_after([none, none, none, none])
  tab.click("Into the oven")
  expect night_after_reload(tab) == "The holiday is lost" and tab.count(css(".crown")) == 0
  tab.click("New holiday")
  expect text_of(tab, "h1") == "Night 1 of 12"
}

test "if the browser can't save, the page says so, and the holiday goes on in this tab" {
  set_time_limit(3m)
  tab = holiday_after([:papa])
  tab.set_storage_full(true)
  play_night(tab, :juno, :juno)
  expect text_of(tab, "h1") == "Juno wears the crown!"
  expect tab.is_visible("Your changes couldn't be saved on this device.")
  expect text_of(tab, ".standing") == "6 guests to crown, and 10 nights left."
}

test "a saved holiday that can't be read gives way to a new one, and the other scores are kept" {
  set_time_limit(3m)
  tab = open_game()
  tab.store(:local, stars_key, `{"best":{"roscon":3}}`)
  tab.store(:local, best_win_key, `{"win":{"nights":9,"stars":20}}`)
  tab.store(
    :local,
    holiday_key,
    each(`{"nights":[`, `{"nights":[{"served":{"guest":"pip","stars":9}}]}`),
  )
  tab.reload()
  expect text_of(tab, ".holiday small")
    == "The saved one can’t be read. Begin a new one. Best: 9 nights, 20 stars"
  tab.click("The Twelve Nights")
  expect text_of(tab, ".caution") == "The saved holiday can’t be read, so this is a new one."
  tab.click("Into the oven")
  tab.reload()
  expect text_of(tab, ".holiday small") == "Night 2 is next. Best: 9 nights, 20 stars"
  expect tab.is_visible("Roscón, 3 stars")
}
