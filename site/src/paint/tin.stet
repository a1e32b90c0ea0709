// Paints the enamel tin.
import browser
import math { tau }
import ../oven/tin { Tin }
import ../oven/vector { Vector, toward }
import ./shapes { Pen, add_loop, at, circle, disc, fill, stroke }

const rim_points = 240

fn rim(tin: Tin, margin: F64) -> Path2D {
  path = Path2D()
  add_loop(path, List.filled_by(rim_points, index => {
    angle = tau * F64(index) / F64(rim_points)
    toward(angle) * (tin.rim_at(angle) + margin)
  }))

  path
}

// The area that the batter fills.
pub fn hollow(tin: Tin) -> Path2D {
  path = rim(tin, 0.0)
  for post in tin.posts() { path.add_path(circle(post.center, post.radius)) }
  path
}

table enamel(tin: Tin) -> Str {
  :round  => "#2f7f86"
  :fluted => "#3c5f9e"
  :nailed => "#2f6b48"
  :ring   => "#a5343a"
  :flower => "#74508f"
  :crown  => "#39465a"
}

fn glaze(pen: Pen, area: Path2D, tin: Tin) {
  fill(pen, area, enamel(tin))
  sheen = pen.create_conic_gradient(0.4, 0, 0)
  shades = ["#0004", "#fff1", "#0005", "#0001", "#fff6", "#0002", "#fff2", "#0004"]
  for index, shade in shades {
    sheen.add_color_stop(F64(index) / F64(shades.size - 1), shade)
  }

  pen.fill_style = sheen
  pen.fill(area, :evenodd)
}

// The tin has a hole where the batter goes, so it's painted over the cake.
pub fn paint_tin(pen: Pen, tin: Tin) {
  flange = circle(Vector {}, 1.17)
  flange.add_path(rim(tin, 0.0))
  glaze(pen, flange, tin)
  stroke(pen, circle(Vector {}, 1.17), "#f3dfb8", 0.014)
  stroke(pen, rim(tin, 0.015), "#fff5", 0.007)
  stroke(pen, rim(tin, 0.004), "#2b140b", 0.011)
  for post in tin.posts() {
    at(pen, post.center, scale: post.radius, () => paint_post(pen, tin))
  }
}

fn paint_post(pen: Pen, tin: Tin) {
  disc(pen, Vector {}, 1.03, "#2b140b")
  glaze(pen, circle(Vector {}, 0.97), tin)
  disc(pen, Vector {}, 0.66, "#f3dfb8")
  disc(pen, Vector {}, 0.6, "#2b140b")
}
