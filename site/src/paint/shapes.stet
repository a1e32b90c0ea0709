// Small helpers for drawing. Every picture is measured in radii of the cake, from its middle.
import browser
import math { tau }
import ../oven/vector { Vector }

pub type Pen = CanvasRenderingContext2D

// A picture reaches this far from its middle, which leaves room round the tin.
pub const picture_reach = 1.2

// Wipes the canvas, and sets the pen to measure in radii.
pub fn begin_picture(pen: Pen) {
  half = F64(pen.canvas.width) / 2.0
  pen.set_transform(half / picture_reach, 0, 0, half / picture_reach, half, half)
  pen.clear_rect(-picture_reach, -picture_reach, 2.0 * picture_reach, 2.0 * picture_reach)
  pen.line_cap = :round
  pen.line_join = :round
}

// A canvas that's off the page, for a picture that's drawn once and shown many times.
pub fn new_sheet(pixels: Int) -> Pen {
  canvas = document.create_element("canvas")
  canvas.width = pixels
  canvas.height = pixels
  pen = canvas.get_context("2d") else panic("a new canvas has a 2D context")
  begin_picture(pen)
  pen
}

// After a graphics reset, the browser gives a canvas back blank, with a pen that measures in
// pixels.
pub fn is_wiped(sheet: Pen) -> Bool { sheet.get_transform().is_identity }

pub fn show_sheet(pen: Pen, sheet: Pen) {
  side = 2.0 * picture_reach
  pen.draw_image(sheet.canvas, -picture_reach, -picture_reach, side, side)
}

// Draws with the origin moved to `center`, and leaves the pen as it was.
pub fn at(pen: Pen, center: Vector, angle: F64 = 0.0, scale: F64 = 1.0, draw: fn()) {
  pen.save()
  pen.translate(center.x, center.y)
  pen.rotate(angle)
  pen.scale(scale, scale)
  draw()
  pen.restore()
}

pub fn within(pen: Pen, area: Path2D, draw: fn()) {
  pen.save()
  pen.clip(area, :evenodd)
  draw()
  pen.restore()
}

pub fn fill(pen: Pen, area: Path2D, color: Str) {
  pen.fill_style = color
  pen.fill(area, :evenodd)
}

pub fn stroke(pen: Pen, path: Path2D, color: Str, width: F64) {
  pen.stroke_style = color
  pen.line_width = width
  pen.stroke(path)
}

pub fn disc(pen: Pen, center: Vector, radius: F64, color: Str) {
  fill(pen, circle(center, radius), color)
}

pub fn circle(center: Vector, radius: F64) -> Path2D {
  path = Path2D()
  path.arc(center.x, center.y, radius, 0, tau)
  path
}

pub fn add_line(path: Path2D, points: [Vector]) {
  for index, point in points {
    if index == 0 { path.move_to(point.x, point.y) } else { path.line_to(point.x, point.y) }
  }
}

pub fn add_loop(path: Path2D, points: [Vector]) {
  add_line(path, points)
  path.close_path()
}

// A gradient that spreads from `center`, with each color at a fraction of the radius.
pub fn glow(pen: Pen, center: Vector, radius: F64, stops: [(F64, Str)]) -> CanvasGradient {
  gradient = pen.create_radial_gradient(center.x, center.y, 0, center.x, center.y, radius)
  for (part, color) in stops { gradient.add_color_stop(part, color) }
  gradient
}
