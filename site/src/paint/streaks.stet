// Paints streaks of spice as brush strokes, which are fat at the head and thin at the tail.
import browser
import math { pi }
import ../oven/marbling { Streak }
import ../oven/vector { Vector }
import ./shapes { Pen, add_line }

pub const flowing_shades = ["#f0a23c66", "#e2742f4d", "#ffffffb3"]
pub const baked_shades = ["#6e2e0c55", "#7d300a44", "#ffd98a55"]

pub fn paint_streaks(pen: Pen, streaks: [Streak], colors: [Str]) {
  for shade, color in colors {
    path = Path2D()
    for streak in streaks {
      if streak.shade == shade { add_line(path, brush_stroke(streak)) }
    }

    pen.fill_style = color
    pen.fill(path)
  }
}

fn brush_stroke(streak: Streak) -> List<Vector> {
  trail = streak.trail
  widest = streak.strength() * min(0.009, 0.15 * trail[0].distance_to(streak.head()))
  var left: List<Vector> = [trail[0]], right: List<Vector> = []
  for index in 1..trail.size - 1 {
    along = trail[index + 1] - trail[index - 1]
    part = F64(index) / F64(trail.size - 1)
    aside = Vector { x: -along.y, y: along.x }.with_length(widest * (pi * part * part.sqrt()).sin())
    left.push(trail[index] + aside)
    right.push(trail[index] - aside)
  }

  left + [streak.head()] + right.reversed()
}
