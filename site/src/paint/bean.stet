// Paints the bean.
import browser
import math { pi, tau }
import ../oven/bake { Bake }
import ../oven/swimmer { bean_radius }
import ../oven/vector { Vector }
import ./bubbles { paint_bubble }
import ./shapes { Pen, at, circle, disc, fill, glow, stroke }

pub type Mood = awake | dazed | snug

// What to scale the drawing by, for the bean to be its size in the batter.
pub const bean_scale = bean_radius / 11.0

const body =
  "M0-14C7-14 10-8 10 0S7 14 0 14C-6 14-9 11-9 7C-9 4-7 2-7.5 0S-9-4-9-7C-9-11-6-14 0-14Z"

// The bean is ten units wide on each side of the origin, and faces up.
pub fn paint_bean(pen: Pen, mood: Mood) {
  outline = Path2D(body)
  stroke(pen, outline, "#fffbe9", 5.0)
  pen.fill_style =
    glow(pen, Vector { x: -2.0, y: -6.0 }, 20.0, [(0.0, "#b5e06c"), (1.0, "#4f9a36")])
  pen.fill(outline)
  stroke(pen, outline, "#27501f", 1.5)
  stroke(pen, Path2D("M6 6Q5 10 1 11"), "#d8f3a4aa", 1.4)
  for x in [-5.2, 6.2] { disc(pen, Vector { x, y: -1.0 }, 1.8, "#f58e7d99") }
  paint_face(pen, mood)
}

fn paint_face(pen: Pen, mood: Mood) {
  stroke(pen, Path2D("M-1.8-.5Q.5 2.2 2.8-.5"), "#1d3317", 1.2)
  match mood {
    :awake => for x in [-3.0, 4.0] {
      disc(pen, Vector { x, y: -6.0 }, 3.0, "#fff")
      disc(pen, Vector { x, y: -6.7 }, 1.7, "#1d3317")
    }
    :dazed => stroke(pen, Path2D("M-5-8l4 4m0-4l-4 4M2-8l4 4m0-4l-4 4"), "#1d3317", 1.3)
    :snug => stroke(pen, Path2D("M-5.5-6q2.5 2.5 5 0M1.5-6q2.5 2.5 5 0"), "#1d3317", 1.2)
  }
}

pub fn paint_swimmer(pen: Pen, bake: Bake) {
  swimmer = bake.swimmer
  if bake.cake.is_bean_set() {
    at(pen, bake.bean(), angle: swimmer.facing, scale: bean_scale, () => paint_bean(pen, :snug))
    return
  }

  // The bean looks larger as a bubble lifts it toward the surface.
  nearness = if swimmer.is_riding() { 1.0 + 0.45 * swimmer.ride_progress() } else { 1.0 }
  effort = min(1.0, swimmer.velocity.length() / 0.18)
  angle = swimmer.facing + 0.25 * effort * (swimmer.distance_swum * 80.0).sin()
  mood = if swimmer.is_dazed() { Mood.dazed } else { :awake }
  paint_readiness(pen, bake.bean(), swimmer.readiness())
  at(pen, bake.bean(), angle: angle, scale: bean_scale * nearness, () => paint_bean(pen, mood))
  if swimmer.is_riding() {
    paint_bubble(pen, bake.bean(), 1.75 * bean_radius * nearness)
  }
}

// The bean as it would lie if it doubled back.
pub fn paint_bean_outline(pen: Pen, center: Vector, facing: F64) {
  at(pen, center, angle: facing, scale: bean_scale, () => {
    stroke(pen, Path2D(body), "#7a4fc499", 2.2)
  })
}

// A ring round the bean fills up while it gets its breath back.
fn paint_readiness(pen: Pen, center: Vector, readiness: F64) {
  if readiness >= 1.0 { return }
  ring = Path2D()
  ring.arc(center.x, center.y, 1.9 * bean_radius, -pi / 2.0, tau * readiness - pi / 2.0)
  stroke(pen, ring, "#4f9a3699", 0.008)
}
