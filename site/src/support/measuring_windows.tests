// Measures the page in windows of many shapes.
import test_tabs { BoundingBox, BrowserTab, css }

pub fn is_within(inner: BoundingBox, outer: BoundingBox) -> Bool {
  outer.x <= inner.x
    and inner.x + inner.width <= outer.x + outer.width
    and outer.y <= inner.y
    and inner.y + inner.height <= outer.y + outer.height
}

pub fn overlap(one: BoundingBox, other: BoundingBox) -> Bool {
  max(one.x, other.x) < min(one.x + one.width, other.x + other.width)
    and max(one.y, other.y) < min(one.y + one.height, other.y + other.height)
}

// Resizes the window, and returns its box. The game's clock doesn't move.
pub fn window_of(tab: BrowserTab, width: Int, height: Int) -> BoundingBox {
  tab.resize(width, height)
  BoundingBox { x: 0.0, y: 0.0, width: F64(width), height: F64(height) }
}

const window_sides = [320, 375, 460, 568, 667, 720, 790, 880, 1024, 1440]

// The styles loosen up in these, so they have the least room to spare.
const tight_windows = [
  (667, 569), (375, 701), (742, 741), (1440, 741), (375, 1001), (1001, 1001), (701, 1401),
  (1401, 1401),
]

pub const cant_save = css("[role=alert]", showing: "couldn't be saved on this device")

// Word of a failed save takes room from the panel, so a screen has to be measured with it too. In a
// bake it borrows the visitors' space and moves nothing, so there it's measured only in a night's
// bake, its pause and a cake that's done, and the other tests save the time.
pub type Saves = working | working_then_failing

// Tries windows of every shape, and returns those in which the page doesn't fit.
pub fn misfits(tab: BrowserTab, saves: Saves, fits: fn(BoundingBox) -> Bool) -> List<Text> {
  saving = shapes_that_fail(tab, fits)
  if saves == :working { return saving }
  expect not tab.is_visible(cant_save)
  tab.set_storage_full(true)
  tab.click("Sound")
  not_saving = shapes_that_fail(tab, window => tells_of_failed_save(tab, window) and fits(window))
  tab.set_storage_full(false)
  tab.click("Sound")
  saving + not_saving.map(shape => "{shape}, unable to save")
}

fn shapes_that_fail(tab: BrowserTab, fits: fn(BoundingBox) -> Bool) -> List<Text> {
  var found = List<Text>()
  shapes = window_sides.flat_map(width => window_sides.map(height => (width, height)))
  for (width, height) in shapes + tight_windows {
    if not fits(window_of(tab, width, height)) { found.push("{width}x{height}") }
  }

  found
}

// Whether the page says so, in sight and over nothing, unless a visitor is speaking.
fn tells_of_failed_save(tab: BrowserTab, window: BoundingBox) -> Bool {
  if not tab.is_visible(cant_save) { return tab.is_visible(css(".visitor")) }
  notice = tab.bounding_box(cant_save)
  others = tab.bounding_boxes(css("canvas, .panel, .visitor, button"))
  is_within(notice, window) and not others.any(other => overlap(notice, other))
}

// Whether the cake shows, and all that each target picks in the panel, which may have scrolled.
// The test fails if a target picks nothing.
pub fn shows(tab: BrowserTab, window: BoundingBox, targets: [Str]) -> Bool {
  panel = tab.bounding_box(css(".panel"))
  is_within(tab.bounding_box(css("canvas")), window) and targets.all(target => {
    tab.bounding_boxes(target).all(box => is_within(box, window) and is_within(box, panel))
  })
}

// Whether no button lies over words or another button.
pub fn buttons_cover_nothing(tab: BrowserTab) -> Bool {
  buttons = tab.bounding_boxes(css("button"))
  words = tab.bounding_boxes(css(":is(h1, p, li, q, strong, small, span):not(button *)"))
  buttons.all(button => (buttons + words).count(other => overlap(button, other)) == 1)
}

// Whether the window is at least 375 by 667, either way up.
pub fn is_phone_or_larger(window: BoundingBox) -> Bool {
  min(window.width, window.height) >= 375.0 and max(window.width, window.height) >= 667.0
}

// Whether nothing on the page lies over the cake or its tin, which are round.
pub fn is_cake_uncovered(tab: BrowserTab) -> Bool {
  cake = tab.bounding_box(css("canvas"))
  radius = cake.width / 2.0
  (x, y) = (cake.x + radius, cake.y + radius)
  tab.bounding_boxes(css("main :not(canvas, :has(canvas), svg *, .panel *)")).all(box => {
    (dx, dy) = (x - x.clamp(box.x, box.x + box.width), y - y.clamp(box.y, box.y + box.height))
    (dx * dx + dy * dy).sqrt() >= radius * 1.17 / 1.2
  })
}

// What every screen promises: nothing is covered, and a phone or larger shows all of the targets.
pub fn is_laid_out(tab: BrowserTab, window: BoundingBox, targets: [Str]) -> Bool {
  buttons_cover_nothing(tab)
    and is_cake_uncovered(tab)
    and not tab.overflows_horizontally(css("html"))
    and (shows(tab, window, targets) or not is_phone_or_larger(window))
}
