// What's in sight, and what covers what, in each scene. The tests of many windows have a touch
// screen, since that makes the words and the buttons larger.
import test_tabs { BoundingBox, BrowserTab, becomes_true, css, wait }
import ./oven/bake { Bake }
import ./oven/skewer { distance_from, patch_of }
import ./rules/family { Guest }
import ./support/choosing_cakes { bake_one, is_plainly_served, rim_for, starts_in_slice_of }
import ./support/measuring_windows {
  buttons_cover_nothing, cant_save, is_cake_uncovered, is_phone_or_larger, is_within, misfits,
  misfits_saving_or_not, overlap, shows, window_of,
}
import ./support/playing {
  bake_for, hold_pointer, holiday_after, open_game, serve_and_skip, settle,
}
import ./support/reading_pictures { bearing, canvas }
import ./support/reading_words { text_of }
import ./support/saved_scores { best_win_key, holiday_key, save_holiday }

with test_tabs

// The Pandoro has eight guests, and the favorite with the longest name. The reasoning is longest
// when it counts counterclockwise.
fn finish_baking_pandoro(is_won: Bool) -> BrowserTab {
  tab = open_game(has_touch: true)
  bake = bake_one(tab, :single(:pandoro), poured => {
    poured.cake.plan.direction == :counterclockwise and poured.cake.plan.line[0] != :bruno
  })

  settle(tab, at: if is_won { rim_for(bake, :bruno) } else { -rim_for(bake, :bruno) })
  tab
}

fn end_pandoro(is_won: Bool) -> BrowserTab {
  tab = finish_baking_pandoro(is_won)
  tab.click("Serve the cake")
  tab.click("Skip to the end")
  expect (text_of(tab, "h1") == "Uncle Bruno wears the crown!") == is_won
  expect tab.count(css(".stars li")) == (if is_won { 3 } else { 0 })
  tab
}

fn shows_ending(tab: BrowserTab, window: BoundingBox, is_won: Bool) -> Bool {
  result = css(if is_won { ".stars li" } else { ".answer > *" })
  shows(tab, window, [css("hgroup"), result, css(".choices button")])
}

test "a phone shows the whole ending, and scrolls to the last guest" {
  set_time_limit(3m)
  is_won = each(false, true)
  tab = end_pandoro(is_won)
  for (width, height) in [(390, 700), (800, 380)] {
    window = window_of(tab, width, height)
    expect shows_ending(tab, window, is_won) and buttons_cover_nothing(tab)
    tab.scroll_by(css("h1"), 0.0, 1000.0)
    wait(500ms)
    rows = tab.bounding_boxes(css(".servings li"))
    expect rows.size == 8 and rows.all(row => is_within(row, window)) and buttons_cover_nothing(tab)
    tab.scroll_by(css(".servings li:last-child"), 0.0, -1000.0)
    wait(500ms)
  }
}

test "on a phone, the button that serves the cake leaves the offer of help to be pressed" {
  set_time_limit(3m)
  tab = finish_baking_pandoro(false)
  tab.resize(390, 700)
  expect not overlap(tab.bounding_box("Serve the cake"), tab.bounding_box("Work it out for me"))
}

test "in any window the ending's buttons cover nothing, and a phone or larger shows it all" {
  set_time_limit(12m)
  is_won = each(false, true)
  tab = end_pandoro(is_won)
  bad_windows = misfits_saving_or_not(tab, window => {
    buttons_cover_nothing(tab)
      and (shows_ending(tab, window, is_won) or not is_phone_or_larger(window))
  })

  expect bad_windows == []
}

test "in any window, the button that leads on covers nothing, and a phone or larger shows it" {
  set_time_limit(12m)
  button = each("Into the oven", "Serve the cake", "Skip to the end")
  tab = if button == "Into the oven" {
    open_game(has_touch: true)
  } else {
    finish_baking_pandoro(false)
  }

  if button == "Skip to the end" { tab.click("Serve the cake") }
  bad_windows = misfits_saving_or_not(tab, window => {
    buttons_cover_nothing(tab)
      and is_cake_uncovered(tab)
      and (shows(tab, window, [button]) or not is_phone_or_larger(window))
  })

  expect bad_windows == []
}

// All that the player needs during a bake. The answer is the offer of help, or the slice it names.
fn shows_bake(tab: BrowserTab, window: BoundingBox) -> Bool {
  shows(tab, window, [css(".glimpses li"), css(".answer > *"), css(".whereabouts")])
}

test "a phone shows where the bean is, with the cake, the glimpses and the help" {
  set_time_limit(3m)
  (width, height, cake_width) = each((375, 667, 330.0), (667, 375, 310.0))
  tab = open_game()
  window = window_of(tab, width, height)
  _ = bake_one(tab, :single(:kugelhopf), bake => is_plainly_served(bake, :counterclockwise))
  hold_pointer(tab, bearing(6.45, 8) * 0.5)
  expect becomes_true(40s, () => {
    tab.count(css(".seen")) == 4 and tab.has_text(css(".whereabouts"), "close to a cut")
  })

  tab.pointer_up()
  expect shows_bake(tab, window) and shows(tab, window, ["Work it out for me"])
  expect tab.bounding_box(canvas).width > cake_width
  tab.click("Work it out for me")
  expect tab.has_text(css(".answer"), "Mama gets the") and shows_bake(tab, window)
  settle(tab)
  expect shows_bake(tab, window) and shows(tab, window, ["Serve the cake"])
  expect buttons_cover_nothing(tab)
}

test "a phone shows that serving starts with the top slice, and which way it goes" {
  set_time_limit(3m)
  tab = open_game(has_touch: true)
  _ = bake_one(tab, :single(:kugelhopf), bake => is_plainly_served(bake, :counterclockwise))
  wait(28s)
  note = ".glimpses li:nth-child(2) p"
  expect text_of(tab, note) == "Serving starts with the top slice, and goes counterclockwise."
  for (width, height) in [(375, 667), (667, 375)] {
    window = window_of(tab, width, height)
    expect shows(tab, window, [css(note)]) and shows_bake(tab, window)
  }
}

type Stretch = waiting | offered | paused | helped | done

// Plays until then, with the longest words that the panel can have.
fn bake_pandoro_until(stretch: Stretch) -> BrowserTab {
  tab = open_game(has_touch: true)
  _ = bake_one(tab, :single(:pandoro), bake => {
    plan = bake.cake.plan
    plan.direction == :counterclockwise
      and plan.turns.all(turn => turn < -1)
      and plan.line[0] != :bruno
  })

  hold_pointer(tab, bearing(6.0, 8) * 0.2)
  glimpses = if stretch == :waiting { 1 } else { 4 }
  expect becomes_true(40s, () => {
    tab.count(css(".seen")) == glimpses
      and text_of(tab, ".whereabouts") == "You’re swimming in the Diamond slice, close to a cut."
  })

  tab.pointer_up()
  if stretch is :paused | :helped | :done { tab.click("Work it out for me") }
  if stretch == :paused { tab.click("Pause") }
  if stretch == :done { settle(tab, at: bearing(6.0, 8) * 0.2) }
  tab
}

test "all through a bake, a phone or larger shows the cake, the glimpses, the help and the bean's slice" {
  set_time_limit(3m)
  tab = bake_pandoro_until(each(Stretch.all))
  bad_windows = misfits(tab, window => shows_bake(tab, window) or not is_phone_or_larger(window))
  expect bad_windows == []
}

// Whether the visitor's face and words are in the window, and over nothing but its backdrop.
fn is_visitor_clear(tab: BrowserTab, window: BoundingBox) -> Bool {
  others = tab.bounding_boxes(css("canvas, .panel, button"))
  [css(".visitor .face"), css(".visitor q")].all(part => {
    box = tab.bounding_box(part)
    is_within(box, window) and not others.any(other => overlap(box, other))
  })
}

// A bubble can bring a visitor so close behind another that no frame of a test shows the first.
fn has_separate_visits(poured: Bake) -> Bool {
  var bake = copy poured
  while bake.cake.glimpses_seen().size < 4 {
    before = bake.cake.glimpses_seen().size
    bake.advance(250, :drift)
    if bake.cake.glimpses_seen().size > before + 1 { return false }
  }

  true
}

test "each of the four visitors is in sight, and leaves the cake, the glimpses and Pause uncovered" {
  set_time_limit(3m)
  (width, height) = each((390, 700), (568, 320), (1280, 800))
  tab = open_game()
  window = window_of(tab, width, height)
  _ = bake_one(tab, :single(:pandoro), has_separate_visits)
  cake = tab.bounding_box(canvas)
  for visit in 1..=4 {
    while tab.count(css(".seen")) < visit { wait(250ms) }
    expect tab.count(css(".seen")) == visit and is_visitor_clear(tab, window)
    expect shows(tab, window, [css(".seen"), "Pause"]) and tab.bounding_box(canvas) == cake
  }
}

test "in any window, a visitor is in sight, and nothing covers the cake or the panel" {
  set_time_limit(3m)
  tab = bake_pandoro_until(each(Stretch.offered, Stretch.paused))
  bad_windows = misfits(tab, window => {
    is_visitor_clear(tab, window) and is_cake_uncovered(tab) and buttons_cover_nothing(tab)
  })

  expect bad_windows == []
}

fn open_night_7() -> BrowserTab {
  holiday_after([:papa, :juno, :pip, :nana, none, :mama], has_touch: true)
}

// The windows in which something is covered, or which are a phone's or larger and hide a target.
fn misfits_for(tab: BrowserTab, targets: [Str]) -> List<Text> {
  misfits_saving_or_not(tab, window => {
    buttons_cover_nothing(tab)
      and is_cake_uncovered(tab)
      and not tab.overflows_horizontally(css("html"))
      and (shows(tab, window, targets) or not is_phone_or_larger(window))
  })
}

test "case 8: a phone or larger shows the holiday in the kitchen, and a night's guests and button" {
  set_time_limit(12m)
  tab = open_night_7()
  tab.store(:local, best_win_key, `{"win":{"nights":10,"stars":20}}`)
  expect misfits_for(tab, [css("hgroup"), css(".family button"), css(".skewer"), "Into the oven"])
    == []
  tab.click("Back to the kitchen")
  expect misfits_for(tab, ["Into the oven", css(".holiday")]) == []
}

test "a phone on its side shows the best win below the kitchen's longest words" {
  set_time_limit(3m)
  tab = open_game(has_touch: true)
  window = window_of(tab, 667, 375)
  tab.store(:local, holiday_key, "nonsense")
  tab.store(:local, best_win_key, `{"win":{"nights":10,"stars":20}}`)
  tab.click("Pandoro, 0 stars")
  tab.set_storage_full(true)
  tab.click("Sound")
  expect tab.is_visible(cant_save) and shows(tab, window, [css(".holiday"), css(".best")])
}

test "case 8: a phone or larger shows all of a night's bake, and the pause's buttons and warning" {
  set_time_limit(12m)
  is_paused = each(false, true)
  perch = bearing(6.0, 8) * 0.22
  tab = open_night_7()
  _ = bake_one(tab, :night(:bruno), bake => {
    bake.cake.plan.direction == :counterclockwise
      and bake.cake.plan.turns.all(turn => turn < -1)
      and distance_from(patch_of(bake), perch) > 0.08
  })

  hold_pointer(tab, perch)
  expect becomes_true(40s, () => {
    tab.count(css(".seen")) == 4
      and text_of(tab, ".whereabouts") == "You’re swimming in the Diamond slice, close to a cut."
  })

  tab.pointer_up()
  tab.click("Work it out for me")
  expect tab.is_visible("Double back")
  if is_paused { tab.click("Pause") }
  top = if is_paused { ".choices button, .caution" } else { ".favorite, .favorite button" }
  expect misfits_for(tab, [css(top), css(".glimpses li, .answer > *, .whereabouts")]) == []
}

test "in a phone or larger, the longest heading takes two lines beside Double back and Pause" {
  set_time_limit(3m)
  finders: List<Guest?> = [
    none, none, none, none, :pip, :nana, :grandpa, :mama, :papa, :odile, :juno,
  ]
  tab = holiday_after(finders, has_touch: true)
  tab.click("Into the oven")
  expect text_of(tab, "hgroup") == "Crown Uncle Bruno Night 12: Kugelhopf, cut in 8"
  bad_windows = misfits(tab, window => {
    is_unwrapped = tab.bounding_boxes(css("hgroup > *")).all(line => line.height < 26.0)
    (is_unwrapped and shows(tab, window, ["Double back", "Pause"]))
      or not is_phone_or_larger(window)
  })

  expect bad_windows == []
}

type Outcome = favorite | other | too_late

test "case 8: a phone or larger shows who's crowned at a night's ending, and the buttons" {
  set_time_limit(12m)
  outcome = each(Outcome.all)
  finder = if outcome == :favorite { Guest.bruno } else { :odile }
  tab = open_night_7()
  bake = bake_one(tab, :night(:bruno), bake => {
    starts_in_slice_of(bake, finder) and bake.cake.plan.direction == :counterclockwise
  })

  settle(tab, at: rim_for(bake, finder))
  if outcome == :too_late { save_holiday(tab, []) }
  serve_and_skip(tab)
  expect text_of(tab, "h1").starts_with(finder.title)
  result = css(if outcome == :favorite { ".stars li" } else { ".answer > *" })
  expect misfits_for(tab, [result, css("hgroup, .line, .standing, .choices button")]) == []
}

test "case 8: a phone or larger shows the eight faces, the stars and the buttons at the holiday's end" {
  set_time_limit(12m)
  finders: List<Guest?> = [:papa, :juno, :pip, none, none, none, none]
  rest: List<Guest?> = if each(true, false) {
    [:nana, :mama, :grandpa, :odile, :bruno]
  } else {
    [none]
  }

  tab = holiday_after(finders + rest, has_touch: true)
  expect tab.count(css(".family li")) == 8
  expect misfits_for(tab, [css("hgroup, .family li, .total, .choices button")]) == []
}

type Saving = sound | stars | night | best_win

test "case 7: whichever save fails, the page says so, and hides nothing on a phone" {
  set_time_limit(3m)
  saving = each(Saving.all)
  tab = open_game(has_touch: true)
  match saving {
    :sound => {
      tab.click("Into the oven")
      tab.set_storage_full(true)
      tab.click("Sound")
    }
    :stars => {
      bake_for(tab, :single(:sponge), :pip)
      tab.set_storage_full(true)
      serve_and_skip(tab)
    }
    :night => {
      tab.click("The Twelve Nights")
      tab.set_storage_full(true)
      tab.click("Into the oven")
    }
    :best_win => {
      save_holiday(tab, [:papa, :juno, :pip, :nana, :mama, :odile, :bruno])
      tab.click("The Twelve Nights")
      bake_for(tab, :night(:grandpa), :grandpa)
      tab.set_storage_full(true)
      serve_and_skip(tab)
    }
  }

  for (width, height) in [(375, 667), (667, 375)] {
    window = window_of(tab, width, height)
    notice = tab.bounding_box(cant_save)
    expect is_within(notice, window) and not tab.is_visible("Dismiss")
    expect not tab.bounding_boxes(css("canvas, .panel")).any(other => overlap(notice, other))
    is_baking = saving is :sound | :night
    expect if is_baking { shows_bake(tab, window) } else { shows_ending(tab, window, true) }
  }
}
