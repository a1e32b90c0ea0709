import test_tabs { BrowserTab, becomes_true, css, wait }
import ../oven/vector { Vector }
import ../support/choosing_cakes { bake_one }
import ../support/playing { bake_for, hold_pointer, open_game, serve_and_skip, settle }
import ../support/reading_pictures {
  bearing, expression_at, look_closely, shows_bean_at, shows_crown_on,
}
import ../support/reading_words { emblems, names_in, slice_from_notes, text_of }
import ../support/saved_scores { stars_key }

with test_tabs

// Treads water in the middle of a Plain Sponge until all its glimpses have come.
fn learn_the_plan(tab: BrowserTab) {
  hold_pointer(tab, Vector {})
  expect becomes_true(31s, () => tab.count(css(".seen")) == 3)
  tab.pointer_up()
}

// The picture has the crown on one guest, and the bean in the slice in front of them. `step` is 1
// if the guests sit clockwise.
fn expect_finder_at(tab: BrowserTab, place: Int, step: Int) {
  for other in 0..4 {
    direction = bearing(F64(other * step), 4)
    expect shows_crown_on(tab, direction * 1.02) == (other == place)
    along = List.filled_by(12, probe => direction * (0.24 + 0.03 * F64(probe)))
    expect along.any(point => shows_bean_at(tab, point)) == (other == place)
  }
}

// How the four guests look, in the order of the line.
fn expressions(tab: BrowserTab, step: Int) -> List<Str> {
  look_closely(tab)
  List.filled_by(4, place => expression_at(tab, bearing(F64(place * step), 4) * 1.02, 0.135))
}

test "a bean that follows the glimpses crowns its favorite, and all are served as was shown" {
  set_time_limit(3m)
  tab = open_game()
  _ = bake_one(tab, :single(:sponge), bake => bake.cake.plan.direction == :clockwise)
  learn_the_plan(tab)
  line = names_in(tab, ".line")
  place = line.find("Pip") else panic("Pip isn't in line")
  expect not tab.has_text(css(".glimpses li:nth-child(2)"), "counter")
  slice = slice_from_notes(tab, 4)
  expect text_of(tab, ".answer strong") == "Pip gets the {emblems[slice]} slice."
  settle(tab, at: bearing(F64(slice), 4) * 0.45, within: 40s)
  tab.press("enter")

  expect text_of(tab, "h1") == "Who has the bean?" and tab.texts(css(".guest")) == line
  for opened in 1..=4 {
    expect becomes_true(6s, () => tab.count(css(".find")) >= opened)
  }

  expect tab.texts(css(".slice"))
    == List.filled_by(4, other => { Text(emblems[(slice + other - place).floor_mod(4)]) })
  expect tab.texts(css(".find"))
    == line.map(name => Text(if name == "Pip" { "The bean!" } else { "Crumbs" }))
  expect text_of(tab, "h1") == "Pip wears the crown!"

  expect becomes_true(3s, () => tab.is_visible("Next cake"))

  wait(4s)  // The confetti has to clear.
  expect_finder_at(tab, place, 1)
  expect expressions(tab, 1) == ["delighted", "delighted", "delighted", "delighted"]

  // The bean trod water, so it left some pearls behind.
  expect tab.texts(css(".stars .won:has(svg)"))
    == ["Crown your favorite", "Stay clear of the knife"]
  tab.click("Next cake")
  expect tab.attribute("Brioche, 0 stars", "aria-pressed") == "true"
  tab.reload()
  expect tab.is_visible("Plain Sponge, 2 stars") and tab.count(css(".star.won")) == 2
}

test "a bean in the wrong slice crowns someone else, and the page says why" {
  set_time_limit(3m)
  tab = open_game()
  _ = bake_one(tab, :single(:sponge), bake => bake.cake.plan.direction == :counterclockwise)
  learn_the_plan(tab)
  expect tab.has_text(css(".glimpses li:nth-child(2)"), "counter")
  tab.store(:local, stars_key, `{"best":{"sponge":1}}`)
  line = names_in(tab, ".line")
  place = line.find("Pip") else panic("Pip isn't in line")

  // The guests at the sides of the table are the ones whose seats depend on the direction.
  lucky_place = if place == 1 { 3 } else { 1 }
  slice = slice_from_notes(tab, 4)
  settle(tab, at: bearing(F64(slice + place - lucky_place), 4) * 0.45, within: 40s)
  tab.click("Serve the cake")
  wait(1s)
  tab.click("Skip to the end")
  expect text_of(tab, ".favorite hgroup")
    == "{line[lucky_place]} wears the crown! But you were hoping for Pip."
  expect text_of(tab, ".answer strong") == "Pip got the {emblems[slice]} slice."
  expect not tab.is_visible("Next cake")
  wait(500ms)
  expect_finder_at(tab, lucky_place, -1)
  expect expressions(tab, -1)
    == line.map(name => if name == "Pip" { "wistful" } else { "delighted" })

  tab.click("Bake it again")
  expect text_of(tab, "[role=timer]") == "60 s" and tab.count(css(".seen")) == 0
  tab.reload()
  expect tab.is_visible("Plain Sponge, 1 star")
}

test "a win in the last cake offers no next one, and leads back to its stars in the kitchen" {
  set_time_limit(3m)
  tab = open_game()
  bake_for(tab, :single(:kugelhopf), :mama)
  serve_and_skip(tab)
  expect text_of(tab, "h1") == "Mama wears the crown!" and tab.count(css(".stars li.won")) == 2
  expect tab.texts(css(".panel button")) == ["Bake it again", "Choose a cake"]
  tab.click("Choose a cake")
  expect tab.attribute("Kugelhopf, 2 stars", "aria-pressed") == "true"
  expect tab.count(css("[aria-pressed=true] .star.won")) == 2
}
