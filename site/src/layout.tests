// What's in sight, and what covers what, on each screen. Most tests of many windows have a touch
// screen, since that makes the words and the buttons larger. They all go through `misfits`, whose
// `Saves` says which of them are measured again after a failed save, and why.
import test_tabs { BoundingBox, BrowserTab, becomes_true, css, wait }
import ./oven/bake { Bake }
import ./oven/skewer { distance_from, patch_of }
import ./rules/family { Guest }
import ./support/choosing_cakes { bake_one, is_plainly_served, rim_for, starts_in_slice_of }
import ./support/measuring_windows {
  buttons_cover_nothing, cant_save, is_cake_uncovered, is_laid_out, is_phone_or_larger, is_within,
  misfits, overlap, shows, window_of,
}
import ./support/playing {
  bake_for, hold_pointer, holiday_after, open_game, serve_and_skip, settle, start_baking,
}
import ./support/reading_pictures { bearing, canvas }
import ./support/reading_words { text_of }
import ./support/saved_scores { best_win_key, holiday_key, save_holiday }

with test_tabs

fn open_night_7() -> BrowserTab {
  holiday_after([:papa, :juno, :pip, :nana, none, :mama], has_touch: true)
}

// The Pandoro has eight guests, and the favorite with the longest name. The reasoning is longest
// when it counts counterclockwise.
fn finish_baking_pandoro(is_won: Bool) -> BrowserTab {
  tab = open_game(has_touch: true)
  bake = bake_one(tab, :single(:pandoro), poured => {
    poured.cake.plan.direction == :counterclockwise and poured.cake.plan.line[0] != :bruno
  })

  settle(tab, at: if is_won { rim_for(bake, :bruno) } else { -rim_for(bake, :bruno) })
  tab
}

// The kitchen and a night's eve.

test "a phone or larger shows the holiday in the kitchen, and a night's guests and button" {
  set_time_limit(12m)
  tab = open_night_7()
  tab.store(:local, best_win_key, `{"win":{"nights":10,"stars":20}}`)
  bad_eves = misfits(tab, :working_then_failing, window => {
    is_laid_out(tab, window, [
      css("hgroup"), css(".family button"), css(".skewer"), "Into the oven",
    ])
  })

  expect bad_eves == []
  tab.click("Back to the kitchen")
  bad_kitchens = misfits(tab, :working_then_failing, window => {
    is_laid_out(tab, window, ["Into the oven", css(".holiday")])
  })

  expect bad_kitchens == []
}

test "a phone on its side shows the best win below the kitchen's longest words" {
  set_time_limit(3m)
  tab = open_game(has_touch: true)
  window = window_of(tab, 667, 375)
  tab.store(:local, holiday_key, "nonsense")
  tab.store(:local, best_win_key, `{"win":{"nights":10,"stars":20}}`)
  tab.click("Pandoro, 0 stars")
  tab.set_storage_full(true)
  tab.click("Sound")
  expect tab.is_visible(cant_save) and shows(tab, window, [css(".holiday"), css(".best")])
}

test "in any window, the button that leads on covers nothing, and a phone or larger shows it" {
  set_time_limit(12m)
  button = each("Into the oven", "Serve the cake", "Skip to the end")
  tab = if button == "Into the oven" {
    open_game(has_touch: true)
  } else {
    finish_baking_pandoro(false)
  }

  if button == "Skip to the end" { tab.click("Serve the cake") }
  bad_windows = misfits(tab, :working_then_failing, window => is_laid_out(tab, window, [button]))

  expect bad_windows == []
}

// A bake and its pause.

test "the glimpses and the cake are both in sight on a phone" {
  set_time_limit(3m)
  tab = open_game()
  tab.resize(390, 800)
  tab.click("Kugelhopf, 0 stars")
  expect not tab.overflows_horizontally(css("html"))
  tab.click("Into the oven")
  wait(28s)
  (cake, glimpses) = (tab.bounding_box(canvas), tab.bounding_box(css(".glimpses")))
  expect tab.count(css(".seen")) == 4 and not tab.overflows_horizontally(css("html"))
  expect cake.y >= 0.0 and cake.width > 360.0 and glimpses.y + glimpses.height <= 800.0
}

test "the cake is large enough to play on a small phone that's on its side" {
  set_time_limit(3m)
  tab = start_baking("Plain Sponge")
  tab.resize(568, 320)
  expect tab.bounding_box(canvas).width > 200.0
}

// The Kugelhopf has the longest line and the most glimpses.
fn show_every_glimpse() -> BrowserTab {
  tab = open_game()
  _ = bake_one(tab, :single(:kugelhopf), bake => is_plainly_served(bake, :counterclockwise))
  wait(28s)
  expect tab.count(css(".seen")) == 4
  tab
}

test "in a window of any shape, the cake has room, and every glimpse is in sight beside it" {
  set_time_limit(3m)
  tab = show_every_glimpse()
  bad_windows = misfits(tab, :working, window => {
    (cake, glimpses) = (tab.bounding_box(canvas), tab.bounding_box(css(".glimpses")))
    has_room = is_within(cake, window) and cake.width >= 0.4 * min(window.width, window.height)
    is_in_sight =
      is_within(glimpses, window) and is_within(glimpses, tab.bounding_box(css(".panel")))

    // A window that's smaller than any phone's has to be scrolled.
    is_tiny = max(window.width, window.height) < 568.0
    has_room and (is_in_sight or is_tiny) and not tab.overflows_horizontally(css("html"))
  })

  expect bad_windows == []
}

// All that the player needs during a bake. The answer is the offer of help, or the slice it names.
fn shows_bake(tab: BrowserTab, window: BoundingBox) -> Bool {
  shows(tab, window, [css(".glimpses li"), css(".answer > *"), css(".whereabouts")])
}

test "a phone shows where the bean is, with the cake, the glimpses and the help" {
  set_time_limit(3m)
  (width, height, cake_width) = each((375, 667, 330.0), (667, 375, 310.0))
  tab = open_game()
  window = window_of(tab, width, height)
  _ = bake_one(tab, :single(:kugelhopf), bake => is_plainly_served(bake, :counterclockwise))
  hold_pointer(tab, bearing(6.45, 8) * 0.5)
  expect becomes_true(40s, () => {
    tab.count(css(".seen")) == 4 and tab.has_text(css(".whereabouts"), "close to a cut")
  })

  tab.pointer_up()
  expect shows_bake(tab, window) and shows(tab, window, ["Work it out for me"])
  expect tab.bounding_box(canvas).width > cake_width
  tab.click("Work it out for me")
  expect tab.has_text(css(".answer"), "Mama gets the") and shows_bake(tab, window)
  settle(tab)
  expect shows_bake(tab, window) and shows(tab, window, ["Serve the cake"])
  expect buttons_cover_nothing(tab)
}

test "a phone shows that serving starts with the top slice, and which way it goes" {
  set_time_limit(3m)
  tab = open_game(has_touch: true)
  _ = bake_one(tab, :single(:kugelhopf), bake => is_plainly_served(bake, :counterclockwise))
  wait(28s)
  note = ".glimpses li:nth-child(2) p"
  expect text_of(tab, note) == "Serving starts with the top slice, and goes counterclockwise."
  for (width, height) in [(375, 667), (667, 375)] {
    window = window_of(tab, width, height)
    expect shows(tab, window, [css(note)]) and shows_bake(tab, window)
  }
}

type Stretch = waiting | offered | paused | helped | done

// Plays until then, with the longest words that the panel can have.
fn bake_pandoro_until(stretch: Stretch) -> BrowserTab {
  tab = open_game(has_touch: true)
  _ = bake_one(tab, :single(:pandoro), bake => {
    plan = bake.cake.plan
    plan.direction == :counterclockwise
      and plan.turns.all(turn => turn < -1)
      and plan.line[0] != :bruno
  })

  hold_pointer(tab, bearing(6.0, 8) * 0.2)
  glimpses = if stretch == :waiting { 1 } else { 4 }
  expect becomes_true(40s, () => {
    tab.count(css(".seen")) == glimpses
      and text_of(tab, ".whereabouts") == "You’re swimming in the Diamond slice, close to a cut."
  })

  tab.pointer_up()
  if stretch is :paused | :helped | :done { tab.click("Work it out for me") }
  if stretch == :paused { tab.click("Pause") }
  if stretch == :done { settle(tab, at: bearing(6.0, 8) * 0.2) }
  tab
}

test "all through a bake, a phone or larger shows the cake, the glimpses, the help and the bean's slice" {
  set_time_limit(3m)
  tab = bake_pandoro_until(each(Stretch.all))
  bad_windows =
    misfits(tab, :working, window => shows_bake(tab, window) or not is_phone_or_larger(window))
  expect bad_windows == []
}

test "a phone or larger shows all of a night's bake, and the pause's buttons and warning" {
  set_time_limit(12m)
  is_paused = each(false, true)
  perch = bearing(6.0, 8) * 0.22
  tab = open_night_7()
  _ = bake_one(tab, :night(:bruno), bake => {
    bake.cake.plan.direction == :counterclockwise
      and bake.cake.plan.turns.all(turn => turn < -1)
      and distance_from(patch_of(bake), perch) > 0.08
  })

  hold_pointer(tab, perch)
  expect becomes_true(40s, () => {
    tab.count(css(".seen")) == 4
      and text_of(tab, ".whereabouts") == "You’re swimming in the Diamond slice, close to a cut."
  })

  tab.pointer_up()
  tab.click("Work it out for me")
  expect tab.is_visible("Double back")
  if is_paused { tab.click("Pause") }
  top = if is_paused { ".choices button, .caution" } else { ".favorite, .favorite button" }
  bad_windows = misfits(tab, :working_then_failing, window => {
    is_laid_out(tab, window, [css(top), css(".glimpses li, .answer > *, .whereabouts")])
  })

  expect bad_windows == []
}

test "in a phone or larger, the longest heading takes two lines beside Double back and Pause" {
  set_time_limit(3m)
  finders: List<Guest?> = [
    none, none, none, none, :pip, :nana, :grandpa, :mama, :papa, :odile, :juno,
  ]
  tab = holiday_after(finders, has_touch: true)
  tab.click("Into the oven")
  expect text_of(tab, "hgroup") == "Crown Uncle Bruno Night 12: Kugelhopf, cut in 8"
  bad_windows = misfits(tab, :working, window => {
    is_unwrapped = tab.bounding_boxes(css("hgroup > *")).all(line => line.height < 26.0)
    (is_unwrapped and shows(tab, window, ["Double back", "Pause"]))
      or not is_phone_or_larger(window)
  })

  expect bad_windows == []
}

test "on a phone, the button that serves the cake leaves the offer of help to be pressed" {
  set_time_limit(3m)
  tab = finish_baking_pandoro(false)
  tab.resize(390, 700)
  expect not overlap(tab.bounding_box("Serve the cake"), tab.bounding_box("Work it out for me"))
}

test "on a phone, the pause's buttons leave the last glimpse to be read" {
  set_time_limit(3m)
  tab = show_every_glimpse()
  tab.resize(390, 664)
  tab.click("Pause")
  expect not overlap(tab.bounding_box("Keep baking"), tab.bounding_box(css(".seen:last-child")))
}

test "in a window of any shape, a pause's buttons are in sight, and cover nothing" {
  set_time_limit(3m)
  tab = show_every_glimpse()
  tab.click("Pause")
  bad_windows = misfits(tab, :working, window => {
    buttons = tab.bounding_box(css(".choices"))
    others = tab.bounding_boxes(css("canvas, .panel > :not(.choices)"))
    is_within(buttons, window) and not others.any(other => overlap(buttons, other))
  })

  expect bad_windows == []
}

test "a second click where Pause was doesn't throw the cake away" {
  set_time_limit(3m)
  tab = start_baking("Plain Sponge")
  pause = tab.bounding_box("Pause")
  tab.click("Pause")
  expect overlap(pause, tab.bounding_box("Keep baking"))
  expect not overlap(pause, tab.bounding_box("Leave this cake"))
}

// The visitors.

// Whether the visitor's face and words are in the window, and over nothing but its backdrop.
fn is_visitor_clear(tab: BrowserTab, window: BoundingBox) -> Bool {
  others = tab.bounding_boxes(css("canvas, .panel, button"))
  [css(".visitor .face"), css(".visitor q")].all(part => {
    box = tab.bounding_box(part)
    is_within(box, window) and not others.any(other => overlap(box, other))
  })
}

// A bubble can bring a visitor so close behind another that no frame of a test shows the first.
fn has_separate_visits(poured: Bake) -> Bool {
  var bake = copy poured
  while bake.cake.glimpses_seen().size < 4 {
    before = bake.cake.glimpses_seen().size
    bake.advance(250, :drift)
    if bake.cake.glimpses_seen().size > before + 1 { return false }
  }

  true
}

test "each of the four visitors is in sight, and leaves the cake, the glimpses and Pause uncovered" {
  set_time_limit(3m)
  (width, height) = each((390, 700), (568, 320), (1280, 800))
  tab = open_game()
  window = window_of(tab, width, height)
  _ = bake_one(tab, :single(:pandoro), has_separate_visits)
  cake = tab.bounding_box(canvas)
  for visit in 1..=4 {
    while tab.count(css(".seen")) < visit { wait(250ms) }
    expect tab.count(css(".seen")) == visit and is_visitor_clear(tab, window)
    expect shows(tab, window, [css(".seen"), "Pause"]) and tab.bounding_box(canvas) == cake
  }
}

test "in any window, a visitor is in sight, and nothing covers the cake or the panel" {
  set_time_limit(3m)
  tab = bake_pandoro_until(each(Stretch.offered, Stretch.paused))
  bad_windows = misfits(tab, :working, window => {
    is_visitor_clear(tab, window) and is_cake_uncovered(tab) and buttons_cover_nothing(tab)
  })

  expect bad_windows == []
}

// The table, and the holiday's end.

fn end_pandoro(is_won: Bool) -> BrowserTab {
  tab = finish_baking_pandoro(is_won)
  serve_and_skip(tab)
  expect (text_of(tab, "h1") == "Uncle Bruno wears the crown!") == is_won
  expect tab.count(css(".stars li")) == (if is_won { 3 } else { 0 })
  tab
}

// The stars, or the reason for the loss.
fn result_of(is_won: Bool) -> Text {
  css(if is_won { ".stars li" } else { ".answer > *" })
}

fn shows_ending(tab: BrowserTab, window: BoundingBox, is_won: Bool) -> Bool {
  shows(tab, window, [css("hgroup"), result_of(is_won), css(".choices button")])
}

test "a phone shows the whole ending, and scrolls to the last guest" {
  set_time_limit(3m)
  is_won = each(false, true)
  tab = end_pandoro(is_won)
  for (width, height) in [(390, 700), (800, 380)] {
    window = window_of(tab, width, height)
    expect shows_ending(tab, window, is_won) and buttons_cover_nothing(tab)
    tab.scroll_by(css("h1"), 0.0, 1000.0)
    wait(500ms)
    rows = tab.bounding_boxes(css(".servings li"))
    expect rows.size == 8 and rows.all(row => is_within(row, window)) and buttons_cover_nothing(tab)
    tab.scroll_by(css(".servings li:last-child"), 0.0, -1000.0)
    wait(500ms)
  }
}

test "in any window the ending's buttons cover nothing, and a phone or larger shows it all" {
  set_time_limit(12m)
  is_won = each(false, true)
  tab = end_pandoro(is_won)
  bad_windows = misfits(tab, :working_then_failing, window => {
    is_laid_out(tab, window, [css("hgroup"), result_of(is_won), css(".choices button")])
  })

  expect bad_windows == []
}

type Ending = favorite | other | too_late

test "a phone or larger shows who's crowned at a night's ending, and the buttons" {
  set_time_limit(12m)
  ending = each(Ending.all)
  finder = if ending == :favorite { Guest.bruno } else { :odile }
  tab = open_night_7()
  bake = bake_one(tab, :night(:bruno), bake => {
    starts_in_slice_of(bake, finder) and bake.cake.plan.direction == :counterclockwise
  })

  settle(tab, at: rim_for(bake, finder))
  if ending == :too_late { save_holiday(tab, []) }
  serve_and_skip(tab)
  expect text_of(tab, "h1").starts_with(finder.title)
  result = result_of(ending == :favorite)
  bad_windows = misfits(tab, :working_then_failing, window => {
    is_laid_out(tab, window, [result, css("hgroup, .line, .standing, .choices button")])
  })

  expect bad_windows == []
}

test "a phone or larger shows the eight faces, the stars and the buttons at the holiday's end" {
  set_time_limit(12m)
  finders: List<Guest?> = [:papa, :juno, :pip, none, none, none, none]
  rest: List<Guest?> = if each(true, false) {
    [:nana, :mama, :grandpa, :odile, :bruno]
  } else {
    [none]
  }

  tab = holiday_after(finders + rest, has_touch: true)
  expect tab.count(css(".family li")) == 8
  bad_windows = misfits(tab, :working_then_failing, window => {
    is_laid_out(tab, window, [css("hgroup, .family li, .total, .choices button")])
  })

  expect bad_windows == []
}

// Word of a failed save.

type Save = sound | stars | night | best_win

test "whichever save fails, the page says so, and hides nothing on a phone" {
  set_time_limit(3m)
  save = each(Save.all)
  tab = open_game(has_touch: true)
  match save {
    :sound => {
      tab.click("Into the oven")
      tab.set_storage_full(true)
      tab.click("Sound")
    }
    :stars => {
      bake_for(tab, :single(:sponge), :pip)
      tab.set_storage_full(true)
      serve_and_skip(tab)
    }
    :night => {
      tab.click("The Twelve Nights")
      tab.set_storage_full(true)
      tab.click("Into the oven")
    }
    :best_win => {
      save_holiday(tab, [:papa, :juno, :pip, :nana, :mama, :odile, :bruno])
      tab.click("The Twelve Nights")
      bake_for(tab, :night(:grandpa), :grandpa)
      tab.set_storage_full(true)
      serve_and_skip(tab)
    }
  }

  for (width, height) in [(375, 667), (667, 375)] {
    window = window_of(tab, width, height)
    notice = tab.bounding_box(cant_save)
    expect is_within(notice, window) and not tab.is_visible("Dismiss")
    expect not tab.bounding_boxes(css("canvas, .panel")).any(other => overlap(notice, other))
    is_baking = save is :sound | :night
    expect if is_baking { shows_bake(tab, window) } else { shows_ending(tab, window, true) }
  }
}
