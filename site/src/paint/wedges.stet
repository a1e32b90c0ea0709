// Paints where the slices are, from the same cuts that the rules use.
import browser
import math { pi, tau }
import ../emblems { emblem_of }
import ../oven/vector { Vector, toward }
import ../rules/family { Guest }
import ../rules/slices { Cutting, cut_before }
import ./faces { paint_face }
import ./shapes { Pen, at, circle, disc, fill, stroke }

const emblem_distance = 1.085
const emblem_radius = 0.062

pub fn cut_direction(cutting: Cutting, slice: Int) -> Vector {
  (x, y) = cut_before(cutting, slice % cutting.count)
  Vector { x: F64(x), y: F64(y) }.with_length(1.0)
}

pub fn slice_angle(cutting: Cutting, slice: Int) -> F64 { tau * F64(slice) / F64(cutting.count) }

pub fn wedge(cutting: Cutting, slice: Int, radius: F64) -> Path2D {
  // The canvas measures its angles from the right, and not from the top.
  from = cut_direction(cutting, slice).angle() - pi / 2.0
  to = cut_direction(cutting, slice + 1).angle() - pi / 2.0
  path = Path2D()
  path.move_to(0, 0)
  path.arc(0, 0, radius, from, to)
  path.close_path()
  path
}

pub fn paint_cuts(pen: Pen, cutting: Cutting) {
  cuts = Path2D()
  for slice in 0..cutting.count {
    end = cut_direction(cutting, slice)
    cuts.move_to(0, 0)
    cuts.line_to(end.x, end.y)
  }

  pen.set_line_dash([0.012, 0.022])
  stroke(pen, cuts, "#5a260c99", 0.006)
  pen.set_line_dash([])
}

// Lights up the favorite's slice, and puts their face beside its emblem.
pub fn paint_goal(pen: Pen, cutting: Cutting, slice: Int, favorite: Guest) {
  goal = wedge(cutting, slice, 1.17)
  fill(pen, goal, "#ffd83a47")
  stroke(pen, goal, "#a86a00", 0.016)
  stroke(pen, goal, "#ffe25a", 0.009)
  seat = toward(slice_angle(cutting, slice) + 0.16) * emblem_distance
  paint_face(pen, favorite, :hopeful, seat, 0.078, "#ffe25a")
}

pub fn emblem_center(cutting: Cutting, slice: Int) -> Vector {
  toward(slice_angle(cutting, slice)) * emblem_distance
}

pub fn paint_emblem(pen: Pen, center: Vector, slice: Int, is_lit: Bool) {
  at(pen, center, scale: emblem_radius / (if is_lit { 12.5 } else { 14.0 }), () => {
    disc(pen, Vector {}, 14.0, if is_lit { "#4f9a36" } else { "#fff6e0" })
    stroke(pen, circle(Vector {}, 14.0), if is_lit { "#fff6e0" } else { "#00000055" }, 1.6)
    fill(pen, Path2D(emblem_of(slice).drawing), if is_lit { "#fff6e0" } else { "#5a2c16" })
  })
}

// The emblem of the slice that the bean is in is lit.
pub fn paint_emblems(pen: Pen, cutting: Cutting, lit_slice: Int) {
  for slice in 0..cutting.count {
    paint_emblem(pen, emblem_center(cutting, slice), slice, slice == lit_slice)
  }
}
