import test_tabs { BrowserTab, TestColor, becomes_true, css, wait }
import ../oven/skewer { patch_of }
import ../oven/vector { Vector }
import ../rules/family { Guest }
import ../support/choosing_cakes { bake_one }
import ../support/playing { hold_pointer, holiday_after, serve_and_skip, wait_until }
import ../support/reading_pictures { color_at, colors_at, find_bean }
import ../support/reading_words { clock, emblems, text_of }
import ../support/saved_scores { save_holiday }

with test_tabs

// Whether the color is on most of a ring round the patch's center. Things float over a little of
// it.
fn is_patch_ring(
  tab: BrowserTab,
  patch: Patch,
  radius: F64,
  is_color: fn(TestColor) -> Bool,
) -> Bool {
  points =
    List.filled_by(40, step => position_of(patch.center) + toward(tau * F64(step) / 40.0) * radius)
  colors_at(tab, points).count(is_color) > 24
}

fn is_red(color: TestColor) -> Bool { color.r > 180 and color.g < 185 and color.b > color.g - 45 }

fn is_raw(color: TestColor) -> Bool { color.r > 240 and color.g > 205 }

fn is_brown_not_red(color: TestColor) -> Bool { color.r < 228 and color.b < color.g - 45 }

test "the patch is marked for three seconds that a pause stops, and then bakes the bean in" {
  set_time_limit(3m)
  tab = holiday_after([:papa, :juno, :pip, :nana])
  bake = bake_one(tab, :night(:mama), bake => patch_of(bake).sets_at < 18_000)
  patch = patch_of(bake)
  expect text_of(tab, "[role=timer]") == "55 s"
  hold_pointer(tab, Vector {})
  wait_until(tab, patch.sets_at - 3400)
  expect clock(tab) < patch.sets_at - 3000 and is_patch_ring(tab, patch, 0.125, is_raw)

  wait_until(tab, patch.sets_at - 3000)
  tab.press("p")
  wait(5s)
  expect is_patch_ring(tab, patch, 0.125, is_red) and is_patch_ring(tab, patch, 0.18, is_raw)
  tab.press("p")
  wait_until(tab, patch.sets_at - 400)
  expect is_patch_ring(tab, patch, 0.125, is_red) and tab.has_text(css(".whereabouts"), "swimming")

  wait_until(tab, patch.sets_at)
  expect is_patch_ring(tab, patch, 0.135, is_brown_not_red)
    and is_patch_ring(tab, patch, 0.17, is_raw)
  expect tab.has_text(css(".whereabouts"), "baked into")
  shaft = position_of(patch.center) + toward(tau / 9.0) * 0.2
  expect color_at(tab, shaft).b > color_at(tab, shaft).r
  tab.pointer_up()
  emblem = text_of(tab, ".whereabouts strong")
  expect becomes_true(10s, () => tab.is_visible("Serve the cake"))
  expect color_at(tab, shaft).b < color_at(tab, shaft).r
  expect find_bean(tab, Vector {}, 0.2, 0.02).distance_to(position_of(patch.center)) < 0.15

  serve_and_skip(tab)
  plan = bake.cake.plan
  finder = plan.line[plan.place_for(emblems.find(emblem) else panic("that's an emblem"))]
  expect text_of(tab, ".lucky .guest") == finder.title and text_of(tab, ".lucky .slice") == emblem
}

test "the mark lasts its three seconds even when the rest of the baking is hurried" {
  set_time_limit(3m)
  tab = holiday_after([:papa])
  bake = bake_one(tab, :night(:mama), bake => patch_of(bake).sets_at > 22_000)
  hold_pointer(tab, bake.bean().with_length(0.95))
  wait_until(tab, patch_of(bake).sets_at - 3100)
  expect tab.has_text(css(".whereabouts"), "baked into")
  wait(2500ms)
  expect is_patch_ring(tab, patch_of(bake), 0.125, is_red)
}

test "the skewer is explained before each night that has one" {
  set_time_limit(3m)
  finders: List<Guest?> = [
    none, none, none, none, :pip, :nana, :grandpa, :mama, :papa, :odile, :bruno,
  ]
  tab = holiday_after([])
  var explained = List<Int>()
  for night in 1..=12 {
    save_holiday(tab, finders[..night - 1])
    expect text_of(tab, "h1") == "Night {night} of 12"
    if tab.has_text(css(".panel"), "Nana’s skewer") { explained.push(night) }
  }

  expect explained == [2, 3, 5, 7, 9, 11]
}
