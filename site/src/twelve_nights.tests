// The holiday on the page, from its first night to its end.
import test_tabs { BoundingBox, BrowserTab, css }
import ./rules/family { Guest }
import ./rules/holiday { StarCount, holiday_of }
import ./support/choosing_cakes { bake_one, rim_for, starts_in_slice_of }
import ./support/measuring_windows { is_within }
import ./support/playing { holiday_after, open_game, play_night, serve_and_skip, settle }
import ./support/reading_words { names_in, text_of }
import ./support/saved_scores { best_win_key, save_holiday, saved_holiday, stars_key }

with test_tabs

fn choices(tab: BrowserTab) -> List<Text> { tab.texts(css(".family button:enabled")) }

test "Papa is chosen and crowned on night 1, and the single cake's best stays as it was" {
  set_time_limit(3m)
  tab = open_game()
  tab.store(:local, stars_key, `{"best":{"sponge":1}}`)
  tab.click("The Twelve Nights")
  expect text_of(tab, "hgroup")
    == "Night 1 of 12 Plain Sponge, cut in 4. Who’s your favorite tonight?"
  expect choices(tab) == Guest.all.map(guest => Text(guest.title))
  bake = bake_one(tab, :night(:papa), bake => starts_in_slice_of(bake, :papa))
  expect text_of(tab, "hgroup") == "Crown Papa Night 1: Plain Sponge, cut in 4"
  settle(tab, at: rim_for(bake, :papa))
  expect names_in(tab, ".line").size == 4 and tab.name_of(css(".line .chosen")) == "Papa"
  expect tab.has_text(css(".answer"), "Papa gets the")
  expect not saved_holiday(tab).is_crowned(:papa)

  serve_and_skip(tab)
  expect text_of(tab, "h1") == "Papa wears the crown!" and tab.count(css(".stars li.won")) == 2
  expect text_of(tab, ".standing") == "7 guests to crown, and 11 nights left."
  expect names_in(tab, ".line").filter(name => name.contains("crowned")) == ["Papa (crowned)"]
  expect tab.texts(css(".panel button")) == ["Next night", "Back to the kitchen"]
  expect saved_holiday(tab) == holiday_of([:papa], stars: [2])

  tab.click("Next night")
  expect text_of(tab, "hgroup").starts_with("Night 2 of 12 Brioche")
  expect choices(tab) == ["Pip", "Nana", "Grandpa", "Mama", "Aunt Odile", "Uncle Bruno", "Juno"]
  expect tab.is_disabled("Papa (crowned)") and tab.count(css(".family .crown")) == 1
  tab.click("Back to the kitchen")
  expect tab.is_visible("Plain Sponge, 1 star") and tab.is_visible("Night 2 is next.")
}

test "someone else's find crowns them with no stars, and a second find crowns nobody new" {
  set_time_limit(3m)
  (finder, ending, left) = each(
    (Guest.pip, "Pip wears the crown! But you were hoping for Juno.", 6),
    (Guest.papa, "Papa finds it again! That crowns nobody new.", 7),
  )

  tab = holiday_after([:papa], stars: [2])
  play_night(tab, :juno, finder)
  expect text_of(tab, "hgroup") == ending and tab.count(css(".stars")) == 0
  expect saved_holiday(tab) == holiday_of([:papa, finder], stars: [2, 0])
  tab.click("Next night")
  expect choices(tab).size == left and tab.attribute("Juno", "aria-pressed") == "true"
}

test "a single cake leaves the holiday as it was" {
  set_time_limit(3m)
  tab = holiday_after([:papa], stars: [2])
  tab.click("Back to the kitchen")
  tab.click("Into the oven")
  expect text_of(tab, "hgroup") == "Crown Nana Brioche, cut in 5"
  tab.click("Pause")
  expect tab.count(css(".caution")) == 0
  tab.click("Keep baking")
  settle(tab)
  serve_and_skip(tab)
  expect tab.is_visible("Bake it again") and saved_holiday(tab) == holiday_of([:papa], stars: [2])
}

test "a second press of Next night doesn't spend the night" {
  set_time_limit(3m)
  tab = holiday_after([])
  play_night(tab, :papa, :papa)
  tab.press("enter")
  tab.press("enter")
  expect text_of(tab, "h1") == "Night 2 of 12" and saved_holiday(tab).nights.size == 1
}

test "a second click of Next night doesn't spend the night, where it lands on Into the oven" {
  set_time_limit(3m)
  tab = holiday_after([:papa, :juno])
  heights = List.filled_by(12, step => 400 + 50 * step)
  ovens = heights.map(height => {
    tab.resize(900, height)
    tab.bounding_box("Into the oven")
  })

  save_holiday(tab, [:papa])
  tab.resize(900, 420)
  play_night(tab, :juno, :juno)
  for index, height in heights {
    tab.resize(900, height)
    next = tab.bounding_box("Next night")
    middle = BoundingBox {
      x: next.x + next.width / 2.0,
      y: next.y + next.height / 2.0,
      width: 1.0,
      height: 1.0,
    }

    if is_within(middle, ovens[index]) {
      tab.double_click("Next night")
      expect text_of(tab, "h1") == "Night 3 of 12" and saved_holiday(tab).nights.size == 2
      return
    }
  }

  panic("the two buttons never line up")
}

test "the longest holiday can be played from the first night to a win on the twelfth" {
  set_time_limit(5m)
  tab = holiday_after([])
  var uncrowned: List<Guest> = Guest.all[..]
  for night in 1..=12 {
    expect text_of(tab, "h1") == "Night {night} of 12"
    if night is 6 | 8 | 9 | 11 {
      tab.click("Into the oven")
      tab.click("Pause")
      tab.click("Leave this cake")
    } else {
      favorite = uncrowned.remove(0)
      play_night(tab, favorite, favorite)
      tab.click(if night < 12 { "Next night" } else { "Celebrate" })
    }
  }

  expect tab.texts(css(".family small")) == [1, 2, 3, 4, 5, 7, 10, 12].map(night => "Night {night}")
  expect text_of(tab, ".total") == "16 stars"
    and best_in_kitchen(tab) == "Best: 12 nights, 16 stars"
}

test "the holiday goes on with five nights for five guests, and is lost on night 8" {
  set_time_limit(3m)
  tab = holiday_after([:papa, :juno, :pip, :pip, none, :papa, :juno], stars: [3, 1])
  tab.store(:local, best_win_key, `{"win":{"nights":11,"stars":2}}`)
  expect text_of(tab, "h1") == "Night 8 of 12"
  expect text_of(tab, ".standing") == "5 guests to crown, and 5 nights left."
  play_night(tab, :mama, :juno)
  tab.click("See the end")
  expect text_of(tab, "h1") == "The holiday is lost" and text_of(tab, ".total") == "4 stars"
  expect tab.texts(css(".family li")) == [
    "Pip Night 3", "Nana No crown", "Grandpa No crown", "Mama No crown", "Papa Night 1",
    "Aunt Odile No crown", "Uncle Bruno No crown", "Juno Night 2",
  ]

  expect tab.count(css(".family .crown")) == 3 and not tab.is_visible("Into the oven")
  tab.click("Back to the kitchen")
  expect text_of(tab, ".holiday small") == "See how it ended. Best: 11 nights, 2 stars"
}

// Grandpa is the last to be crowned, and wins two stars.
fn win_after(tab: BrowserTab, finders: [Guest?], stars: [StarCount]) {
  save_holiday(tab, finders, stars: stars)
  tab.click("The Twelve Nights")
  play_night(tab, :grandpa, :grandpa)
  expect text_of(tab, ".standing") == "All eight are crowned!" and not tab.is_visible("Next night")
  tab.click("Celebrate")
}

fn best_in_kitchen(tab: BrowserTab) -> Text {
  tab.click("Back to the kitchen")
  text_of(tab, ".best")
}

test "a win shows each guest's night, and the kitchen keeps the best" {
  set_time_limit(3m)
  tab = open_game()
  expect tab.count(css(".best")) == 0
  finders: List<Guest?> = [:papa, :juno, :pip, :nana, :mama, :papa, :odile, :bruno]
  win_after(tab, finders, [3, 3, 3, 3, 2, 0, 2, 2])
  expect text_of(tab, "hgroup") == "The whole family is crowned! You did it in 9 nights."
  expect tab.texts(css(".family li")) == [
    "Pip Night 3", "Nana Night 4", "Grandpa Night 9", "Mama Night 5", "Papa Night 1",
    "Aunt Odile Night 7", "Uncle Bruno Night 8", "Juno Night 2",
  ]

  expect text_of(tab, ".total") == "20 stars" and tab.count(css(".family .crown")) == 8
  expect best_in_kitchen(tab) == "Best: 9 nights, 20 stars" and tab.is_visible("Pandoro, 0 stars")
  win_after(tab, finders + [none], [3, 3, 3, 3, 3, 0, 3, 3])
  expect text_of(tab, ".total") == "23 stars" and best_in_kitchen(tab) == "Best: 9 nights, 20 stars"
  win_after(tab, finders, [3, 3, 3, 3, 3, 0, 2, 2])
  expect best_in_kitchen(tab) == "Best: 9 nights, 21 stars"

  // A finished holiday is started over with no question, and the best outlasts it.
  tab.reload()
  tab.click("The Twelve Nights")
  tab.click("New holiday")
  expect text_of(tab, "h1") == "Night 1 of 12"
    and best_in_kitchen(tab) == "Best: 9 nights, 21 stars"
}

test "starting over asks first if the holiday is unfinished" {
  set_time_limit(3m)
  tab = holiday_after([:papa])
  tab.click("Start over")
  tab.click("Keep this one")
  expect text_of(tab, "h1") == "Night 2 of 12" and saved_holiday(tab) == holiday_of([:papa])
  tab.click("Start over")
  tab.click("Start a new one")
  expect text_of(tab, "h1") == "Night 1 of 12" and saved_holiday(tab).nights.is_empty()
  expect choices(tab).size == 8 and not tab.is_visible("Start over")
}
