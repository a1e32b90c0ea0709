import math { tau }
import test_tabs { BrowserTab, TestColor, becomes_true, css, wait }
import ../helpers {
  color_at, emblems, hold_pointer, settle_in, slice_from_notes, start_baking, text_of,
}
import ../oven/vector { Vector, toward }

with test_tabs

// Treads water in the middle of a Plain Sponge until all its glimpses have come.
fn learn_the_plan() -> BrowserTab {
  tab = start_baking("Plain Sponge")
  hold_pointer(tab, Vector {})
  expect becomes_true(31s, () => tab.count(css(".seen")) == 3)
  tab.pointer_up()
  tab
}

fn shows_bean_along(tab: BrowserTab, direction: Vector) -> Bool {
  for step in 8..20 {
    color = color_at(tab, direction * (0.03 * F64(step)))
    if color.g > color.r + 20 and color.g > color.b + 20 { return true }
  }

  false
}

test "a bean that follows the glimpses crowns its favorite, and all are served as was shown" {
  set_time_limit(3m)
  tab = learn_the_plan()
  line = List.filled_by(4, place => tab.name_of(css(".line > :nth-child({place + 1})")))
  place = line.find("Pip") else panic("Pip isn't in line")
  step = if tab.has_text(css(".glimpses li:nth-child(2)"), "counter") { -1 } else { 1 }
  slice = slice_from_notes(tab, 4)
  settle_in(tab, slice, 4)
  tab.press("enter")

  expect text_of(tab, "h1") == "Who has the bean?" and tab.texts(css(".guest")) == line
  for opened in 1..=4 {
    expect becomes_true(6s, () => tab.count(css(".find")) >= opened)
  }

  expect tab.texts(css(".slice"))
    == List.filled_by(4, other => { Text(emblems[(slice + (other - place) * step).floor_mod(4)]) })
  expect tab.texts(css(".find"))
    == line.map(name => Text(if name == "Pip" { "The bean!" } else { "Crumbs" }))
  expect text_of(tab, "h1") == "Pip wears the crown!"

  expect becomes_true(3s, () => tab.is_visible("Next cake"))

  // Once the confetti has gone, the picture has the crown on Pip, and the bean in the slice there.
  wait(4s)
  for other in 0..4 {
    direction = toward(tau * F64(other * step) / 4.0)
    crown = color_at(tab, direction * 1.02 + Vector { x: -0.02, y: -0.125 })
    expect (crown == TestColor { r: 255, g: 207, b: 51, a: 255 }) == (other == place)
    expect shows_bean_along(tab, direction) == (other == place)
  }

  // The bean trod water, so it left some pearls behind.
  expect tab.texts(css(".stars .won:has(svg)"))
    == ["Crown your favorite", "Stay clear of the knife"]
  tab.click("Next cake")
  expect tab.attribute("Brioche, 0 stars", "aria-pressed") == "true"
  tab.reload()
  expect tab.is_visible("Plain Sponge, 2 stars") and tab.count(css(".star.won")) == 2
}

test "a bean in the wrong slice crowns someone else, and the page says why" {
  set_time_limit(3m)
  tab = learn_the_plan()
  tab.store(:local, "bean-in-the-batter", `{"best":{"sponge":1}}`)
  line = List.filled_by(4, place => tab.name_of(css(".line > :nth-child({place + 1})")))
  opposite = line[((line.find("Pip") else panic("Pip isn't in line")) + 2) % 4]
  slice = slice_from_notes(tab, 4)
  settle_in(tab, (slice + 2) % 4, 4)
  tab.click("Serve the cake")
  wait(1s)
  tab.click("Skip to the end")
  expect text_of(tab, ".favorite hgroup")
    == "{opposite} wears the crown! But you were hoping for Pip."
  expect text_of(tab, ".answer strong") == "Pip got the {emblems[slice]} slice."
  expect not tab.is_visible("Next cake")

  tab.click("Bake it again")
  expect text_of(tab, "[role=timer]") == "60 s" and tab.count(css(".seen")) == 0
  tab.reload()
  expect tab.is_visible("Plain Sponge, 1 star")
}
