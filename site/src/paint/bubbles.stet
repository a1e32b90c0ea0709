// Paints bubbles.
import browser
import ../oven/vector { Vector }
import ./shapes { Pen, at, circle, disc, glow, stroke }

pub fn paint_bubble(pen: Pen, center: Vector, radius: F64) {
  at(pen, center, scale: radius, () => {
    disc(pen, Vector { x: 0.12, y: 0.18 }, 1.0, "#a8641a22")
    pen.fill_style =
      glow(pen, Vector {}, 1.0, [(0.3, "#ffffff22"), (0.8, "#dff4ffaa"), (1.0, "#a5dcf5")])
    pen.fill(circle(Vector {}, 1.0))
    stroke(pen, circle(Vector {}, 1.0), "#4f9fc4", 0.08)
    stroke(pen, Path2D("M-.68-.2A.7 .7 0 0 1-.25-.66"), "#fff", 0.17)
  })
}
