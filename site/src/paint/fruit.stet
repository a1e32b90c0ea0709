// Paints the fruit.
import browser
import math { tau }
import ../oven/fruit { Fruit, Kind, arrives_at, leaves_at, vanishes_at }
import ../oven/vector { Vector, ease, toward }
import ./shapes { Pen, at, circle, disc, fill, stroke }

// A piece is large and faint while it's above the bean, and small and faint once it's below.
pub fn paint_fruit(pen: Pen, piece: Fruit, opacity: F64 = 1.0) {
  above = 1.0 - ease(piece.age / arrives_at)
  below = ease((piece.age - leaves_at) / (vanishes_at - leaves_at))
  size = piece.kind.radius / 10.0 * (1.0 + above - 0.5 * below)
  at(pen, piece.position(), angle: piece.angle, scale: size, () => {
    pen.global_alpha = opacity * (1.0 - above) * (1.0 - below)
    disc(pen, Vector {}, 12.0, "#b8701e38")
    paint_kind(pen, piece.kind)
  })
}

fn paint_kind(pen: Pen, kind: Kind) {
  match kind {
    :cherry => {
      disc(pen, Vector {}, 10.0, "#7d0f1f")
      disc(pen, Vector { x: -0.6, y: -0.6 }, 8.6, "#d2203a")
      stroke(pen, Path2D("M-6-2A6 6 0 0 1-2-6"), "#ffb9bd", 2.0)
      stroke(pen, Path2D("M1 3q2 0 3-2"), "#7d0f1f", 1.4)
    }
    :raisin => {
      fill(pen, Path2D("M-11 0Q-11-8-3-8Q2-11 7-7Q13-4 10 3Q9 9 1 8Q-9 11-11 0Z"), "#46203c")
      stroke(pen, Path2D("M-7-3Q-2-6 5-4M-6 2Q0-1 7 1M-3 6L3 5"), "#865274", 1.5)
    }
    :orange => {
      disc(pen, Vector {}, 10.0, "#d95f0c")
      disc(pen, Vector {}, 8.3, "#ff9d26")
      pith = circle(Vector {}, 8.0)
      for segment in 0..7 {
        end = toward(tau * F64(segment) / 7.0) * 8.0
        pith.move_to(0, 0)
        pith.line_to(end.x, end.y)
      }

      stroke(pen, pith, "#ffe6b0", 1.0)
    }
  }
}
