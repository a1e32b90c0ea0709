import test_tabs { BrowserTab, becomes_true, css, wait }
import ../oven/recipes { Recipe }
import ../oven/vector { Vector }
import ../rules/plan { Direction, Plan }
import ../support/choosing_cakes { bake_one, is_plainly_served }
import ../support/playing { open_game, settle }
import ../support/reading_pictures {
  bearing, colors_at, expression_at, face_at, find_bean, look_closely, platter, read_badge,
  seat_number, shows_crown_on,
}
import ../support/reading_words { emblems, text_of }

with test_tabs

// The emblems that the guests should get, in order, found by turning the cake a slice at a time.
fn emblems_due(plan: Plan) -> List<Text> {
  var on_table = emblems[..plan.line.size].map(emblem => Text(emblem))
  for turn in plan.turns {
    for _ in 0..turn.abs() {
      if turn > 0 {
        on_table.insert(0, on_table.remove(plan.line.size - 1))
      } else {
        on_table.push(on_table.remove(0))
      }
    }
  }

  if plan.direction == :counterclockwise { on_table[1..].reverse() }
  on_table
}

// A slice that slides to its guest uncovers the platter. The next may already be on its way.
fn watch_slices_go(tab: BrowserTab, seats: [Vector], lucky_place: Int) {
  for place in 0..seats.size {
    expect becomes_true(8s, () => tab.count(css(".find")) == place + 1)
    if place == lucky_place { wait(1s) }  // The crown flies over the platter.
    for other, color in colors_at(tab, seats.map(seat => seat * 0.17)) {
      if other == place { expect color == platter }
      if other > place + 1 { expect color != platter }
    }
  }
}

test "on every cake, each guest is handed the slice that the plan gives them, in turn" {
  set_time_limit(3m)
  (recipe, direction) = each(
    (Recipe.sponge, Direction.clockwise),
    (Recipe.brioche, Direction.clockwise),
    (Recipe.brioche, Direction.counterclockwise),
    (Recipe.fruitcake, Direction.counterclockwise),
    (Recipe.roscon, Direction.clockwise),
    (Recipe.pandoro, Direction.counterclockwise),
    (Recipe.kugelhopf, Direction.clockwise),
  )

  tab = open_game()
  plan = bake_one(tab, :single(recipe), bake => is_plainly_served(bake, direction)).cake.plan
  due = emblems_due(plan)
  step = if direction == :clockwise { 1 } else { -1 }
  seats = List.filled_by(due.size, place => bearing(F64(place * step), due.size))

  settle(tab, at: Vector { x: -0.02, y: -0.55 })
  lucky_place = due.find(text_of(tab, ".whereabouts strong")) else panic("the bean has no slice")
  tab.click("Serve the cake")
  watch_slices_go(tab, seats, lucky_place)

  expect tab.texts(css(".guest")) == plan.line.map(guest => Text(guest.title))
  expect tab.texts(css(".slice")) == due
  expect text_of(tab, ".lucky .guest") == plan.line[lucky_place].title
  expect text_of(tab, "h1") == "{plan.line[lucky_place].title} wears the crown!"

  wait(4s)  // Any confetti has to clear.
  look_closely(tab)
  bean = find_bean(tab, Vector {}, 0.75, 0.06)
  expect seats.min_by(seat => seat.distance_to(bean)) == seats[lucky_place]
  for place, seat in seats {
    expect face_at(tab, seat * 1.02, 0.135) == plan.line[place].title
    expect seat_number(tab, seat * 1.02) == place + 1
    is_let_down = plan.line[place] == recipe.favorite and place != lucky_place
    expect expression_at(tab, seat * 1.02, 0.135)
      == (if is_let_down { "wistful" } else { "delighted" })
    expect shows_crown_on(tab, seat * 1.02) == (place == lucky_place)

    // The cake is shrunk to 0.56 of its size, and a badge is on the rim of a slice that has slid.
    slice = emblems.find(due[place]) else panic("that's an emblem")
    rim = recipe.tin.rim_at(bearing(F64(slice), due.size).angle())
    expect read_badge(tab, seat * (0.56 * (rim + 0.36)), 0.052, tilt: seat.angle()) == due[place]
  }
}
