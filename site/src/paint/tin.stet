// Paints the copper tin.
import browser
import math { tau }
import ../oven/tin { Tin }
import ../oven/vector { Vector, toward }
import ./shapes { Pen, add_loop, at, circle, disc, fill, stroke }

const rim_points = 240

fn rim(tin: Tin, margin: F64) -> Path2D {
  path = Path2D()
  add_loop(path, List.filled_by(rim_points, index => {
    angle = tau * F64(index) / F64(rim_points)
    toward(angle) * (tin.rim_at(angle) + margin)
  }))

  path
}

// The area that the batter fills.
pub fn hollow(tin: Tin) -> Path2D {
  path = rim(tin, 0.0)
  for post in tin.posts() { path.add_path(circle(post.center, post.radius)) }
  path
}

fn copper(pen: Pen) -> CanvasGradient {
  gradient = pen.create_conic_gradient(0.4, 0, 0)
  shades = ["#8c4424", "#d98a52", "#7a381c", "#b9663a", "#ffc896", "#a5552e", "#e09a62", "#8c4424"]
  for index, shade in shades {
    gradient.add_color_stop(F64(index) / F64(shades.size - 1), shade)
  }

  gradient
}

// The tin has a hole where the batter goes, so it's painted over the cake.
pub fn paint_tin(pen: Pen, tin: Tin) {
  flange = circle(Vector {}, 1.13)
  flange.add_path(rim(tin, 0.0))
  pen.fill_style = copper(pen)
  pen.fill(flange, :evenodd)
  stroke(pen, circle(Vector {}, 1.13), "#4d200e", 0.012)
  stroke(pen, circle(Vector {}, 1.118), "#ffd9b066", 0.005)
  stroke(pen, rim(tin, 0.016), "#ffd9b088", 0.008)
  stroke(pen, rim(tin, 0.004), "#54240f", 0.012)
  for post in tin.posts() {
    at(pen, post.center, () => paint_post(pen), scale: post.radius)
  }
}

fn paint_post(pen: Pen) {
  disc(pen, Vector {}, 1.03, "#54240f")
  pen.fill_style = copper(pen)
  pen.fill(circle(Vector {}, 0.97))
  disc(pen, Vector {}, 0.66, "#ffd9b088")
  fill(pen, circle(Vector {}, 0.61), "#35140a")
}
