// Watches the knife and the slices on the canvas.
import test_tabs { BrowserTab, TestColor, becomes_true, wait }
import ../oven/bake { Bake }
import ../oven/recipes { Recipe }
import ../rules/plan { Direction, Turn }
import ../support/choosing_cakes { bake_one }
import ../support/playing { open_game, settle }
import ../support/reading_pictures {
  bearing, colors_at, face_at, find_bean, is_green, look_closely, platter, read_badge, seat_number,
}
import ../support/reading_words { text_of }

with test_tabs

const steel = TestColor { r: 213, g: 221, b: 227, a: 255 }

// At the table, the cake is this much of its size in the oven.
const shrunk = 0.56

// Returns once the cake has been set down and turned, just before the knife comes.
fn serve_one(recipe: Recipe, turn: Turn, direction: Direction) -> BrowserTab {
  tab = open_game()
  _ = bake_one(tab, :single(recipe), bake => {
    bake.cake.plan.turns == [turn] and bake.cake.plan.direction == direction
  })

  settle(tab)
  tab.click("Serve the cake")
  tab.set_frame_rate(20)
  wait(2700ms)
  tab
}

// The blade's straight edge lies along the cut, and the rest of it is clockwise of that.
fn is_knife_along(tab: BrowserTab, cut: Vector) -> Bool {
  aside = Vector { x: -cut.y, y: cut.x } * 0.07
  colors_at(tab, [0.5, 0.85].map(along => (cut * along + aside) * shrunk)) == [steel, steel]
}

// Lists each stroke of the knife and each slice that leaves, until the ending. `on_table` names the
// slices clockwise from the top.
fn watch_serving(tab: BrowserTab, on_table: [Str]) -> List<Text> {
  count = on_table.size
  var events = List<Text>(), was_cutting = List.filled(count, false)
  while tab.is_visible("Skip to the end") {
    wait(50ms)
    tips = colors_at(tab, List.filled_by(count, index => bearing(F64(index), count) * 0.04))
    for index, name in on_table {
      if tips[index] == platter and not events.has("{name} goes") { events.push("{name} goes") }
      is_cutting = is_knife_along(tab, bearing(F64(index) + 0.5, count))
      if is_cutting and not was_cutting[index] {
        events.push("cut {name}|{on_table[(index + 1) % count]}")
      }

      was_cutting[index] = is_cutting
    }
  }

  tab.set_frame_rate(4)
  events
}

test "served clockwise, the first slice is cut on both sides, and the last needs no cut" {
  set_time_limit(3m)
  tab = serve_one(:sponge, 1, :clockwise)
  events = watch_serving(tab, ["Bell", "Star", "Moon", "Heart"])
  expect events[..2].sorted() == ["cut Bell|Star", "cut Heart|Bell"]
  expect events[2..]
    == ["Bell goes", "cut Star|Moon", "Star goes", "cut Moon|Heart", "Moon goes", "Heart goes"]
}

test "served counterclockwise, the knife and the seats' numbers go round to the left" {
  set_time_limit(3m)
  tab = serve_one(:brioche, -2, :counterclockwise)
  events = watch_serving(tab, ["Heart", "Bell", "Tree", "Star", "Moon"])
  expect events[..2].sorted() == ["cut Heart|Bell", "cut Moon|Heart"]
  expect events[2..] == [
    "Heart goes", "cut Star|Moon", "Moon goes", "cut Tree|Star", "Star goes", "cut Bell|Tree",
    "Tree goes", "Bell goes",
  ]

  wait(4s)  // Any confetti has to clear.
  look_closely(tab)
  seats = List.filled_by(5, place => bearing(-F64(place), 5))
  expect seats.map(seat => seat_number(tab, seat * 1.02)) == [1, 2, 3, 4, 5]
  expect seats.map(seat => read_badge(tab, seat * (shrunk * 1.36), 0.052, tilt: seat.angle()))
    == ["Heart", "Moon", "Star", "Tree", "Bell"]
}

// How this bake ends if the pointer is held on one point from the start.
fn rehearse(poured: Bake, point: Vector) -> Bake {
  var bake = copy poured
  while not bake.cake.is_bean_set() { bake.advance(250, :to(point)) }
  bake
}

// Points on the platter along both sides of an eighth of the cake that has slid to this seat.
fn beside_slice(position: F64) -> List<Vector> {
  var points = List<Vector>()
  for side in [-0.5, 0.5] {
    outward = bearing(position + 5.0 * side, 8) * 0.03
    for step in 0..15 {
      edge = bearing(position, 8) * 0.36 + bearing(position + side, 8) * (0.05 * F64(step))
      points.push((edge + outward) * shrunk)
    }
  }

  points
}

test "a bean at the very tip is uncovered there, and then lies on its own slice alone" {
  set_time_limit(3m)
  tab = open_game()
  stop = bearing(7.0, 8) * 0.05
  bake = bake_one(
    tab,
    :single(:pandoro),
    poured => rehearse(poured, stop).bean().distance_to(stop) < 0.01,
  )
  settle(tab, at: stop, within: 56s)
  expect text_of(tab, ".whereabouts") == "You’re baked into the Clover slice, close to a cut."
  tab.click("Serve the cake")

  // The Clover was the eighth slice from the top, before the cake was turned.
  position = (7 + bake.cake.plan.turns.sum(turn => Int(turn))).floor_mod(8)
  seat = bearing(F64(position), 8)
  tip = seat * ((0.36 + 0.05) * shrunk)
  round_tip = List.filled_by(8, probe => tip + bearing(F64(probe), 8) * 0.015)
  while not colors_at(tab, round_tip).any(is_green) and tab.is_visible("Who has the bean?") {
    wait(250ms)
  }

  expect text_of(tab, "h1") == "Who has the bean?"
  expect find_bean(tab, tip, 0.08, 0.01).distance_to(tip) < 0.02

  expect becomes_true(9s, () => tab.is_visible("Bake it again"))
  wait(4s)  // Any confetti has to clear.
  look_closely(tab)
  winner = face_at(tab, seat * 1.02, 0.135)
  expect text_of(tab, "h1") == "{winner} wears the crown!"
    and text_of(tab, ".lucky .slice") == "Clover"
  expect read_badge(tab, seat * (shrunk * 1.36), 0.052, tilt: seat.angle()) == "Clover"
  expect find_bean(tab, Vector {}, 0.75, 0.06).with_length(1.0).distance_to(seat) < 0.1
  expect not colors_at(tab, beside_slice(F64(position))).any(is_green)
  for other in 1..8 {
    expect colors_at(tab, beside_slice(F64(position + other))).all(color => color == platter)
  }
}
