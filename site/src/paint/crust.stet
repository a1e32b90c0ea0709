// Paints the batter, and the cake that it turns into.
import browser
import math { tau }
import random
import ../oven/vector { Vector, toward }
import ../rules/batter { Batter }
import ./outline { shores }
import ./shapes { Pen, add_loop, circle, fill, glow, picture_reach, stroke, within }

// Everything that has set by this time.
pub fn set_area(batter: Batter, time: Int) -> Path2D {
  path = Path2D()
  path.rect(-picture_reach, -picture_reach, 2.0 * picture_reach, 2.0 * picture_reach)
  for shore in shores(batter, time) { add_loop(path, shore) }
  path
}

pub fn paint_batter(pen: Pen) {
  pen.fill_style =
    glow(pen, Vector { x: -0.15, y: -0.2 }, 1.25, [(0.0, "#fff6d6"), (1.0, "#ffe29a")])
  pen.fill(circle(Vector {}, 1.01))
}

// Paints the whole cake as it will look when it's done. What sets first browns the most.
pub fn paint_baked(pen: Pen, batter: Batter) {
  fill(pen, circle(Vector {}, 1.01), "#e8ab4e")
  within(pen, circle(Vector {}, 1.01), () => {
    for layer in 1..24 {
      fill(pen, set_area(batter, batter.done_at * layer * layer / 700), "#93430f0b")
    }

    paint_pores(pen)
  })
}

fn paint_pores(pen: Pen) {
  var rng = random.new(7)
  for color in ["#6b2c0a30", "#6b2c0a1c", "#ffe2a038"] {
    pores = Path2D()
    for _ in 0..1300 {
      center = toward(rng.float() * tau) * rng.float().sqrt()
      size = 0.002 + 0.006 * rng.float() * rng.float()
      pores.move_to(center.x + 1.4 * size, center.y)
      pores.ellipse(center.x, center.y, 1.4 * size, size, 0, 0, tau)
    }

    pen.fill_style = color
    pen.fill(pores)
  }
}

// Shows as much of the baked cake as has set, with a darker band where the batter will set next.
pub fn paint_crust(pen: Pen, batter: Batter, paint_cake: fn()) {
  for warning in [1800, 4000] {
    fill(pen, set_area(batter, batter.now + warning), "#ec9f3433")
  }

  crust = set_area(batter, batter.now)
  within(pen, crust, () => {
    paint_cake()
    stroke(pen, crust, "#f7c36c66", 0.03)
  })

  stroke(pen, crust, "#94481a", 0.006)
}
