import test_tabs { BrowserTab, becomes_true, css, wait }
import ./festive {
  bake_night, holiday_after, names_in, play_night, save_holiday, saved_holiday, serve_and_skip,
  settle_for, starts_with,
}
import ./helpers { hurry_through, open_game, text_of }
import ./rules/family { Guest }
import ./rules/holiday { holiday_of }

with test_tabs

fn choices(tab: BrowserTab) -> List<Text> { tab.texts(css(".family button:enabled")) }

test "case 1: Papa is chosen and crowned on night 1, and the single cake's best stays as it was" {
  set_time_limit(3m)
  tab = open_game()
  tab.store(:local, "bean-in-the-batter", `{"best":{"sponge":1}}`)
  tab.click("The Twelve Nights")
  expect text_of(tab, "hgroup")
    == "Night 1 of 12 Plain Sponge, cut in 4. Who’s your favorite tonight?"
  expect choices(tab) == Guest.all.map(guest => Text(guest.title))
  bake = bake_night(tab, :papa, bake => starts_with(bake, :papa))
  expect text_of(tab, "hgroup") == "Crown Papa Night 1: Plain Sponge, cut in 4"
  settle_for(tab, bake, :papa)
  expect names_in(tab, ".line").size == 4 and tab.name_of(css(".line .chosen")) == "Papa"
  expect tab.has_text(css(".answer"), "Papa gets the")
  expect not saved_holiday(tab).is_crowned(:papa)

  serve_and_skip(tab)
  expect text_of(tab, "h1") == "Papa wears the crown!" and tab.count(css(".stars li.won")) == 2
  expect text_of(tab, ".standing") == "7 guests to crown, and 11 nights left."
  expect names_in(tab, ".line").filter(name => name.contains("crowned")) == ["Papa (crowned)"]
  expect tab.texts(css(".panel button")) == ["Next night", "Back to the kitchen"]
  expect saved_holiday(tab) == holiday_of([:papa], stars: [2])

  tab.click("Next night")
  expect text_of(tab, "hgroup").starts_with("Night 2 of 12 Brioche")
  expect choices(tab) == ["Pip", "Nana", "Grandpa", "Mama", "Aunt Odile", "Uncle Bruno", "Juno"]
  expect tab.is_disabled("Papa (crowned)") and tab.count(css(".family .crown")) == 1
  tab.click("Back to the kitchen")
  expect tab.is_visible("Plain Sponge, 1 star") and tab.is_visible("Night 2 is next.")
}

test "case 2: someone else's find crowns them with no stars, and a second find crowns nobody new" {
  set_time_limit(3m)
  (finder, ending, left) = each(
    (Guest.pip, "Pip wears the crown! But you were hoping for Juno.", 6),
    (Guest.papa, "Papa finds it again! That crowns nobody new.", 7),
  )

  tab = holiday_after([:papa], stars: [2])
  play_night(tab, :juno, finder)
  expect text_of(tab, "hgroup") == ending and tab.count(css(".stars")) == 0
  expect saved_holiday(tab) == holiday_of([:papa, finder], stars: [2, 0])
  tab.click("Next night")
  expect choices(tab).size == left and tab.attribute("Juno", "aria-pressed") == "true"
}

test "a single cake leaves the holiday as it was" {
  set_time_limit(3m)
  tab = holiday_after([:papa], stars: [2])
  tab.click("Back to the kitchen")
  tab.click("Into the oven")
  expect text_of(tab, "hgroup") == "Crown Nana Brioche, cut in 5"
  tab.click("Pause")
  expect tab.count(css(".caution")) == 0
  tab.click("Keep baking")
  hurry_through(tab)
  serve_and_skip(tab)
  expect tab.is_visible("Bake it again") and saved_holiday(tab) == holiday_of([:papa], stars: [2])
}

fn night_after_reload(tab: BrowserTab) -> Text {
  tab.reload()
  tab.set_frame_rate(4)
  tab.click("The Twelve Nights")
  text_of(tab, "h1")
}

test "case 7: a night is spent in the oven, and its crown and stars stand from the serving" {
  set_time_limit(3m)
  tab = holiday_after([:papa, :juno])
  expect night_after_reload(tab) == "Night 3 of 12"
  tab.click("Into the oven")
  wait(2s)
  expect night_after_reload(tab) == "Night 4 of 12"
  expect saved_holiday(tab) == holiday_of([:papa, :juno, none])

  settle_for(tab, bake_night(tab, :mama, bake => starts_with(bake, :mama)), :mama)
  tab.click("Serve the cake")
  wait(1s)
  expect text_of(tab, "h1") == "Who has the bean?"
  expect night_after_reload(tab) == "Night 5 of 12" and tab.is_disabled("Mama (crowned)")
  expect saved_holiday(tab) == holiday_of([:papa, :juno, none, :mama], stars: [0, 0, 0, 2])
}

test "the pause warns that leaving crowns nobody, and it doesn't" {
  set_time_limit(3m)
  tab = holiday_after([:papa])
  tab.click("Into the oven")
  tab.click("Pause")
  expect text_of(tab, ".caution") == "Leave or reload, and tonight crowns nobody."
  tab.click("Leave this cake")
  expect text_of(tab, "h1") == "Night 3 of 12" and saved_holiday(tab) == holiday_of([:papa, none])
}

// Two tabs that both offered night 5. The first has baked its cake, for Mama, and not served it.
fn two_tabs() -> (BrowserTab, BrowserTab) {
  first = holiday_after([:papa, :juno, :pip, :nana])
  second = open_game()
  second.click("The Twelve Nights")
  second.click("Mama")
  expect text_of(first, "h1") == "Night 5 of 12" and text_of(second, "h1") == "Night 5 of 12"
  bake = bake_night(first, :mama, bake => starts_with(bake, :mama))
  expect text_of(second, "hgroup").starts_with("Night 6 of 12 Kugelhopf")
  settle_for(first, bake, :mama)
  (first, second)
}

test "case 7: a cake doesn't count once another tab has begun the next night" {
  set_time_limit(3m)
  (first, second) = two_tabs()
  second.click("Into the oven")
  expect text_of(second, "hgroup") == "Crown Mama Night 6: Kugelhopf, cut in 8"
  before = saved_holiday(first)
  serve_and_skip(first)
  expect text_of(first, "hgroup")
    == "Mama finds the bean But this cake didn’t count, since the holiday has moved on in another tab."
  expect first.count(css(".stars")) == 0 and saved_holiday(first) == before
  expect before.nights.size == 6 and before.uncrowned().size == 4 and before.stars() == 0

  // The first tab can't give up the second's cake either.
  first.reload()
  expect saved_holiday(second) == before
}

test "a cake counts while another tab only offers the next night, which is then seated afresh" {
  set_time_limit(3m)
  (first, second) = two_tabs()
  serve_and_skip(first)
  expect text_of(first, "h1") == "Mama wears the crown!" and second.is_disabled("Mama (crowned)")
  first.close()
  second.click("Into the oven")
  expect text_of(second, "h1") == "Crown Grandpa"
  expect becomes_true(8s, () => second.count(css(".seen")) > 0)
  expect names_in(second, ".line")[0].starts_with("Mama")
}

test "a second click or press of Next night doesn't spend the night" {
  set_time_limit(3m)
  tab = holiday_after([])
  play_night(tab, :papa, :papa)
  tab.press("enter")
  tab.press("enter")
  expect text_of(tab, "h1") == "Night 2 of 12" and saved_holiday(tab).nights.size == 1
}

test "case 6: the holiday goes on with five nights for five guests, and is lost on night 8" {
  set_time_limit(3m)
  tab = holiday_after([:papa, :juno, :pip, :pip, none, :papa, :juno], stars: [3, 1])
  expect text_of(tab, "h1") == "Night 8 of 12"
  expect text_of(tab, ".standing") == "5 guests to crown, and 5 nights left."
  play_night(tab, :mama, :juno)
  tab.click("See the end")
  expect text_of(tab, "h1") == "The holiday is lost" and text_of(tab, ".total") == "4 stars"
  expect tab.texts(css(".family li")) == [
    "Pip Night 3", "Nana No crown", "Grandpa No crown", "Mama No crown", "Papa Night 1",
    "Aunt Odile No crown", "Uncle Bruno No crown", "Juno Night 2",
  ]

  expect tab.count(css(".family .crown")) == 3 and not tab.is_visible("Into the oven")
}

test "if the browser can't save, the page says so, and the holiday goes on in this tab" {
  set_time_limit(3m)
  tab = holiday_after([:papa])
  tab.set_storage_full(true)
  play_night(tab, :juno, :juno)
  expect text_of(tab, "h1") == "Juno wears the crown!"
  expect tab.is_visible("Your changes couldn't be saved on this device.")
  expect text_of(tab, ".standing") == "6 guests to crown, and 10 nights left."
}
