// Paints the cake on the table, as its slices are cut, handed out and opened.
import browser
import math { pi }
import ../feast { Feast }
import ../oven/bake { Bake }
import ../oven/vector { Vector, ease, toward }
import ../rules/slices { Cutting }
import ./bean { bean_scale, paint_bean }
import ./fruit { paint_fruit }
import ./oven { Sheets }
import ./resting { glow_reach, resting_place, resting_scale }
import ./shapes { Pen, at, circle, disc, fill, show_sheet, stroke, within }
import ./tin { hollow }
import ./wedges { cut_direction, paint_emblem, slice_angle, wedge }

pub const slide_distance = 0.36

// How far out from the tip the slice has been opened.
fn opened(feast: Feast, place: Int) -> F64 { 1.05 * feast.opening_progress(place) }

fn offset(cutting: Cutting, feast: Feast, place: Int) -> Vector {
  slid = ease(feast.slide_progress(place))
  toward(slice_angle(cutting, feast.servings[place].slice)) * (slide_distance * slid)
}

// The pen has been turned with the cake, so everything here is measured as it was in the oven.
pub fn paint_servings(pen: Pen, bake: Bake, feast: Feast, sheets: Sheets) {
  cutting = bake.recipe.cutting
  for place in 0..feast.servings.size {
    at(pen, offset(cutting, feast, place), () => paint_slice(pen, bake, feast, place, sheets))
  }

  for place, serving in feast.servings {
    at(pen, offset(cutting, feast, place), () => {
      if serving.has_bean { paint_find(pen, bake, feast, opened(feast, place)) }
      paint_knife_work(pen, cutting, feast, place)
    })
  }
}

fn paint_slice(pen: Pen, bake: Bake, feast: Feast, place: Int, sheets: Sheets) {
  (slice, opened_to) = (feast.servings[place].slice, opened(feast, place))
  (piece, outline) = (wedge(bake.recipe.cutting, slice, 1.05), hollow(bake.recipe.tin))
  within(pen, piece, () => {
    within(pen, outline, () => {
      show_sheet(pen, sheets.baked)
      if opened_to > 0.0 {
        within(pen, circle(Vector {}, opened_to), () => show_sheet(pen, sheets.crumb))
      }

      for baked_in in bake.fruit {
        if bake.recipe.cutting.holds(slice, baked_in.spot) { paint_fruit(pen, baked_in) }
      }

      stroke(
        pen,
        piece,
        if feast.slide_progress(place) > 0.0 { "#a2601f" } else { "#7a3a1266" },
        0.02,
      )
    })

    stroke(pen, outline, "#7a3a12", 0.02)
  })

  angle = slice_angle(bake.recipe.cutting, slice)
  at(pen, toward(angle) * bake.recipe.tin.rim_at(angle), angle: angle, scale: 1.5, () => {
    paint_emblem(pen, Vector {}, slice, false)
  })
}

// The bean is uncovered where it stopped, and sits up where it has room.
fn paint_find(pen: Pen, bake: Bake, feast: Feast, opened_to: F64) {
  if opened_to <= bake.bean().length() { return }
  joy = ease(feast.seconds_since_found() / 0.5)
  upright = -slice_angle(bake.recipe.cutting, 1) * feast.turned()
  sway = 0.2 * joy * (5.0 * feast.seconds).sin()
  center = bake.bean() + (resting_place(bake.recipe, bake.cake.bean) - bake.bean()) * joy
  scale = 1.3 * bean_scale * (1.0 - joy) + resting_scale * joy
  at(pen, center, angle: upright + sway, scale: scale, () => {
    disc(pen, Vector {}, glow_reach / resting_scale * joy, "#ffd83a88")
    paint_bean(pen, if joy > 0.0 { :awake } else { :snug })
  })
}

fn paint_knife_work(pen: Pen, cutting: Cutting, feast: Feast, place: Int) {
  for index, cut in feast.cuts[place] {
    progress = feast.cut_progress(place, index)
    if 0.0 < progress < 1.0 {
      along = cut_direction(cutting, cut)
      pull = 0.3 * (1.0 - (pi * progress).sin())
      at(pen, along * pull, angle: along.angle(), () => paint_knife(pen))
    }
  }

  if 0.0 < feast.opening_progress(place) < 1.0 {
    angle = slice_angle(cutting, feast.servings[place].slice)
    tip = toward(angle) * opened(feast, place) - toward(angle + pi / 2.0) * 0.45
    at(pen, tip, angle: angle + pi / 2.0, () => paint_knife(pen))
  }
}

// The knife's tip is at the origin, and its handle points up.
fn paint_knife(pen: Pen) {
  pen.scale(0.01, 0.01)
  blade = Path2D("M0 0Q12-14 12-40V-92H0Z")
  at(pen, Vector { x: 3.0, y: 2.0 }, () => fill(pen, blade, "#0003"))
  fill(pen, blade, "#d5dde3")
  stroke(pen, Path2D("M1.5-6V-91"), "#fff", 2.4)
  stroke(pen, blade, "#66727c", 0.9)
  stroke(pen, Path2D("M7-96V-128"), "#4a2412", 11.0)
  stroke(pen, Path2D("M7-102v.1M7-121v.1"), "#e9c468", 3.4)
}
