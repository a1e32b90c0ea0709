// Paints the table, with the family round it in the order that they're served.
import browser
import math { tau }
import random
import ../feast { Feast }
import ../outcome { Outcome }
import ../oven/bake { Bake }
import ../oven/vector { Vector, ease, random_point, toward }
import ../portraits { Expression, crown_drawing }
import ../rules/plan { Plan }
import ./faces { paint_face }
import ./oven { Sheets }
import ./servings { paint_servings }
import ./shapes { Pen, at, circle, disc, fill, stroke, within }
import ./wedges { slice_angle }

const cake_scale = 0.56
const platter_radius = 0.85
pub const seat_distance = 1.02
pub const face_radius = 0.135

pub fn paint_table(pen: Pen, bake: Bake, feast: Feast, sheets: Sheets, outcome: Outcome) {
  arrival = ease(feast.arrival_progress())
  paint_cloth(pen)
  paint_platter(pen)
  for place in 0..feast.servings.size { paint_guest(pen, bake, feast, place) }
  angle = slice_angle(bake.recipe.cutting, 1) * feast.turned()
  scale = 1.0 + (cake_scale - 1.0) * arrival
  at(pen, Vector {}, angle: angle, scale: scale, () => paint_servings(pen, bake, feast, sheets))

  if outcome is :too_late(_) or not feast.is_bean_found() { return }
  winner = seat(bake.cake.plan, feast.lucky_place)
  paint_crown(pen, winner, feast.seconds_since_found())
  if outcome == :favorite_crowned { paint_confetti(pen, winner, feast.seconds_since_found()) }
}

fn seat(plan: Plan, place: Int) -> Vector {
  toward(slice_angle(plan.cutting, place * plan.direction.step)) * seat_distance
}

pub fn paint_cloth(pen: Pen) {
  cloth = circle(Vector {}, 1.1)
  fill(pen, cloth, "#a82d2f")
  within(pen, cloth, () => {
    pen.fill_style = "#5d0f1430"
    for stripe in -6..6 {
      pen.fill_rect(0.2 * F64(stripe) + 0.05, -1.1, 0.1, 2.2)
      pen.fill_rect(-1.1, 0.2 * F64(stripe) + 0.05, 2.2, 0.1)
    }
  })

  stroke(pen, cloth, "#e9c468", 0.012)
}

pub fn paint_platter(pen: Pen) {
  disc(pen, Vector { y: 0.02 }, platter_radius + 0.015, "#0004")
  disc(pen, Vector {}, platter_radius, "#f4f7f8")
  disc(pen, Vector {}, platter_radius - 0.16, "#cfdfea")
  stroke(pen, circle(Vector {}, platter_radius - 0.02), "#3c5f9e", 0.008)
  for dot in 0..48 {
    disc(pen, toward(tau * F64(dot) / 48.0) * (platter_radius - 0.06), 0.009, "#3c5f9e")
  }
}

fn expression_of(feast: Feast, place: Int) -> Expression {
  if feast.is_bean_found() { return :delighted }
  if place < feast.opened_count() { :wistful } else { :hopeful }
}

fn paint_guest(pen: Pen, bake: Bake, feast: Feast, place: Int) {
  serving = feast.servings[place]
  is_favorite = serving.guest == bake.favorite
  is_let_down = is_favorite and feast.is_bean_found() and not serving.has_bean
  expression = if is_let_down { Expression.wistful } else { expression_of(feast, place) }
  ring = if is_favorite { "#ffd83a" } else { "#fff7e6" }
  center = seat(bake.cake.plan, place)
  paint_face(pen, serving.guest, expression, center, face_radius, ring)
  at(pen, center + Vector { x: 0.105, y: 0.095 }, scale: 0.003, () => {
    disc(pen, Vector {}, 14.0, "#3c2214")
    pen.fill_style = "#fff7e6"
    pen.font = "bold 19px sans-serif"
    pen.text_align = :center
    pen.fill_text("{place + 1}", 0, 7)
  })
}

// The crown flies from the middle of the table, and lands at a jaunty angle.
pub fn paint_crown(pen: Pen, winner: Vector, seconds: F64) {
  flight = ease(seconds / 0.9)
  size = 0.0036 * (flight + 2.0 * (flight * tau / 2.0).sin())
  at(pen, (winner + Vector { x: -0.015, y: -0.075 }) * flight, angle: -0.15, scale: size, () => {
    crown = Path2D(crown_drawing)
    fill(pen, crown, "#ffcf33")
    stroke(pen, crown, "#96600a", 2.4)
    disc(pen, Vector { y: -4.0 }, 4.0, "#d2323c")
    for x in [-15.0, 15.0] { disc(pen, Vector { x, y: -2.0 }, 2.8, "#2f7fc1") }
  })
}

const confetti_colors = ["#ffd83a", "#4fb4e8", "#7ccb52", "#ff7fa3", "#fff"]
const confetti_seconds = 3.5

pub fn paint_confetti(pen: Pen, from: Vector, seconds: F64) {
  if seconds >= confetti_seconds { return }
  var rng = random.new(3)
  spread = 1.0 - (-2.5 * seconds).exp()
  for index in 0..140 {
    target = random_point(edit rng) * 1.1
    spin = 12.0 * (rng.float() - 0.5)
    position = from + (target - from) * spread + Vector { y: 0.03 * seconds }
    at(pen, position, angle: spin * seconds, scale: min(1.0, confetti_seconds - seconds), () => {
      pen.fill_style = confetti_colors[index % confetti_colors.size]
      pen.fill_rect(-0.02, -0.01, 0.04, 0.02)
    })
  }
}
