// The player aims by the cuts, the badges and the marked slice, so these read them off the canvas.
import math { tau }
import test_tabs { BrowserTab, wait }
import ../oven/recipes { Recipe }
import ../oven/vector { Vector }
import ../support/choosing_cakes { poured_cake }
import ../support/playing { open_game, settle, start_baking }
import ../support/reading_pictures {
  bearing, color_at, colors_at, find_bean, is_green, look_closely, read_badge,
}
import ../support/reading_words { emblems, slice_from_notes, text_of }

with test_tabs

// How many of 30 points along a line from the middle are darker than fresh batter. The line stops
// short of the chimneys and the rim.
fn dark_points(tab: BrowserTab, direction: Vector) -> Int {
  colors_at(tab, List.filled_by(30, step => direction * (0.27 + 0.015 * F64(step))))
    .count(color => color.r < 215)
}

// A cut is about half dashes. The bean, a pearl or a nail may lie across any line.
fn expect_cuts(tab: BrowserTab, slices: Int) {
  for slice in 0..slices {
    expect 11 <= dark_points(tab, bearing(F64(slice) + 0.5, slices)) <= 24
    expect dark_points(tab, bearing(F64(slice), slices)) < 11
  }
}

fn expect_badges(tab: BrowserTab, slices: Int, lit: Str) {
  for slice in 0..slices {
    outward = bearing(F64(slice), slices)
    is_lit = is_green(color_at(tab, outward * 1.14))
    expect is_lit == (emblems[slice] == lit)
    expect read_badge(tab, outward * 1.085, if is_lit { 0.069 } else { 0.062 }) == emblems[slice]
  }
}

test "every cake shows its cuts, its emblems and the bean where the rules have them" {
  set_time_limit(3m)
  recipe = each(Recipe.all)
  slices = recipe.cutting.count
  tab = open_game()
  tab.click("{recipe.title}, 0 stars")
  bean = poured_cake(tab, recipe).bean()

  // The oven is paused before its first frame, so that the bean hasn't moved.
  tab.click("Into the oven")
  named = text_of(tab, ".whereabouts strong")
  tab.click("Pause")
  look_closely(tab)
  expect named
    == emblems[(bean.angle() / tau * F64(slices)).round().to_int_clamped().floor_mod(slices)]
  expect_cuts(tab, slices)
  expect_badges(tab, slices, named)
  expect find_bean(tab, bean, 0.1, 0.02).distance_to(bean) < 0.02
}

test "the marked slice is the favorite's, from one cut to the other" {
  set_time_limit(3m)
  recipe = each(Recipe.sponge, Recipe.brioche, Recipe.fruitcake, Recipe.kugelhopf)
  slices = recipe.cutting.count
  tab = start_baking(recipe.title)
  wait(500ms)

  // These are on the tin, just inside each edge of each slice.
  edges = List.filled_by(2 * slices, edge => {
    bearing(F64(edge / 2) + (if edge % 2 == 0 { -0.46 } else { 0.46 }), slices) * 1.12
  })

  unmarked = colors_at(tab, edges)
  settle(tab)
  if not recipe.is_guided() { tab.click("Work it out for me") }
  wait(500ms)
  slice = slice_from_notes(tab, slices)
  expect text_of(tab, ".answer strong")
    == "{recipe.favorite.title} gets the {emblems[slice]} slice."
  for edge, color in colors_at(tab, edges) {
    expect (color != unmarked[edge]) == (edge / 2 == slice)
  }
}
