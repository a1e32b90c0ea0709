// Paints the sugar pearls.
import browser
import ../oven/pearls { pearl_radius }
import ../oven/vector { Vector }
import ../rules/batter { Batter }
import ./shapes { Pen, at, circle, disc, fill, glow, stroke }

// A pearl twinkles for as long as it can be gathered.
pub fn paint_pearl(pen: Pen, pearl: Vector, batter: Batter) {
  at(pen, pearl, scale: pearl_radius / 10.0, () => {
    if batter.is_set(pearl.spot()) {
      disc(pen, Vector {}, 7.0, "#f3d9b088")
      return
    }

    twinkle = (F64(batter.now) / 250.0 + 20.0 * pearl.x).sin()
    disc(pen, Vector {}, 16.0 + 2.0 * twinkle, "#ff7fc038")
    pen.fill_style = glow(pen, Vector { x: -3.0, y: -3.0 }, 14.0, [(0.2, "#fff"), (1.0, "#f79acb")])
    pen.fill(circle(Vector {}, 10.0))
    stroke(pen, circle(Vector {}, 10.0), "#b4437f", 1.5)
    at(pen, Vector { x: 8.0, y: -8.0 }, scale: 1.0 - 0.3 * twinkle, () => {
      fill(pen, Path2D("M0-8Q1-1 8 0Q1 1 0 8Q-1 1-8 0Q-1-1 0-8Z"), "#fff")
    })
  })
}
