import test_tabs { css, wait }
import ../support/playing { open_game }
import ../support/reading_words { text_of }

with test_tabs

test "nothing bakes until the cake goes into the oven" {
  set_time_limit(3m)
  tab = open_game()
  wait(5s)
  tab.click("Pandoro, 0 stars")
  expect tab.is_visible("Uncle Bruno is new to the family, and still knocks before he comes in.")
  tab.click("Into the oven")
  expect text_of(tab, ".favorite hgroup") == "Crown Uncle Bruno Pandoro, cut in 8"
  expect text_of(tab, "[role=timer]") == "55 s"
  wait(3500ms)
  expect text_of(tab, "[role=timer]") == "52 s"
}

test "the how-to says that a finger can steer" {
  set_time_limit(3m)
  expect open_game().has_text(css(".how-to"), "hold a finger or the pointer on the cake")
}
