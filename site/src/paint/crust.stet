// Paints the batter, and the cake that it turns into.
import browser
import math { tau }
import random
import ../oven/vector { Vector, position_of, random_point }
import ../rules/batter { Batter }
import ./outline { shores }
import ./shapes { Pen, add_loop, circle, disc, fill, glow, show_sheet, stroke, within }
import ./skewer { patch_area }

fn soft_area(batter: Batter, time: Int) -> Path2D {
  path = Path2D()
  for shore in shores(batter, time) { add_loop(path, shore) }
  path
}

// What's in one area and not in the other, since paths are filled by the even-odd rule.
fn between(one: Path2D, other: Path2D) -> Path2D {
  path = Path2D(one)
  path.add_path(other)
  path
}

fn whole_cake() -> Path2D { circle(Vector {}, 1.02) }

pub fn paint_batter(pen: Pen) {
  pen.fill_style =
    glow(pen, Vector { x: -0.15, y: -0.2 }, 1.25, [(0.0, "#fff6d6"), (1.0, "#ffe29a")])
  pen.fill(whole_cake())
}

// Paints the whole cake as it will look when it's done. What sets first browns the most.
pub fn paint_baked(pen: Pen, batter: Batter) {
  fill(pen, whole_cake(), "#e8ab4e")
  for layer in 1..24 {
    still_soft = soft_area(batter, batter.done_at * layer * layer / 700)
    fill(pen, between(whole_cake(), still_soft), "#93430f0b")
  }

  if batter.patch is some(patch) {
    fill(pen, patch_area(patch), "#93430f66")
    disc(pen, position_of(patch.center), 0.012, "#4a2412")
  }

  paint_pores(pen)
}

// Paints the inside of the cake, as it looks with its top cut off.
pub fn paint_crumb(pen: Pen) {
  fill(pen, whole_cake(), "#fbdc8e")
  paint_pores(pen)
}

fn paint_pores(pen: Pen) {
  var rng = random.new(7)
  for color in ["#6b2c0a30", "#6b2c0a1c", "#ffe2a038"] {
    pores = Path2D()
    for _ in 0..1300 {
      center = random_point(edit rng)
      size = 0.002 + 0.006 * rng.float() * rng.float()
      pores.move_to(center.x + 1.4 * size, center.y)
      pores.ellipse(center.x, center.y, 1.4 * size, size, 0, 0, tau)
    }

    pen.fill_style = color
    pen.fill(pores)
  }
}

// Shows as much of the baked cake as has set, with a darker band where the batter will set next.
pub fn paint_crust(pen: Pen, batter: Batter, baked: Pen) {
  soft = soft_area(batter, batter.now)
  for warning in [1800, 4000] {
    fill(pen, between(soft, soft_area(batter, batter.now + warning)), "#ec9f3438")
  }

  within(pen, between(whole_cake(), soft), () => show_sheet(pen, baked))
  stroke(pen, soft, "#94481a", 0.007)
  if batter.set_patch() is some(patch) {
    within(pen, patch_area(patch), () => show_sheet(pen, baked))
    within(pen, soft, () => stroke(pen, patch_area(patch), "#94481a", 0.007))
  }
}
