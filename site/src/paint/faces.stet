// Paints the family.
import browser
import ../oven/vector { Vector }
import ../portraits { Expression, portrait }
import ../rules/family { Guest }
import ./shapes { Pen, at, circle, stroke }

pub fn paint_face(
  pen: Pen,
  guest: Guest,
  expression: Expression,
  center: Vector,
  radius: F64,
  ring: Str,
) {
  at(pen, center, scale: radius / 48.0, () => {
    for shape in portrait(guest, expression) {
      if shape.line_width > 0.0 {
        stroke(pen, Path2D(shape.drawing), shape.color, shape.line_width)
      } else {
        pen.fill_style = shape.color
        pen.fill(Path2D(shape.drawing))
      }
    }

    stroke(pen, circle(Vector {}, 49.0), ring, 6.0)
  })
}
