// Works out when each cell of batter will set, by following the heat in from the metal.
import math { pi, tau }
import random { Rng }
import ../rules/batter { Batter, Patch, cell_size, cells_across }
import ../rules/spot { cake_radius, reach }
import ./tin { Tin }
import ./vector { Vector, ease }

pub const cell_width = F64(cell_size) / F64(cake_radius)

const unreached = 1000.0

// A streak along which the heat runs ahead, so that a finger of cake grows in from the rim.
data Vein { angle: F64, curl: F64, ends_at: F64 }

// Columns and rows may have fractions, for a point between the middles of two cells.
pub fn cell_center(column: F64, row: F64) -> Vector {
  edge = F64(reach) / F64(cake_radius)
  Vector { x: (column + 0.5) * cell_width - edge, y: (row + 0.5) * cell_width - edge }
}

pub fn pour(
  tin: Tin,
  vein_count: Int,
  seconds: Int,
  edit rng: Rng,
  patch: Patch? = none,
) -> Batter {
  veins = random_veins(vein_count, edit rng)
  ripple = rng.float() * tau
  points = List.filled_by(cells_across * cells_across, cell => {
    cell_center(F64(cell % cells_across), F64(cell / cells_across))
  })

  crossing_times = points.map(point => cell_width / heat_speed(point, veins, ripple))
  arrivals = spread(points.map(point => tin.depth_at(point)), crossing_times)
  last = arrivals.max() else panic("the grid has cells")
  Batter(arrivals.map(arrival => setting_time(arrival / last, seconds)), patch: patch)
}

// The cake firms slowly at first, which leaves room to swim, and then faster.
fn setting_time(part: F64, seconds: Int) -> Int {
  (part * (1.45 - 0.45 * part) * F64(seconds) * 1000.0).round().to_int_clamped()
}

fn random_veins(count: Int, edit rng: Rng) -> List<Vein> {
  first = rng.float() * tau
  curl = if rng.chance(0.5) { 0.9 } else { -0.9 }
  List.filled_by(count, index => Vein {
    angle: first + tau * (F64(index) + 0.35 * rng.float()) / F64(count),
    curl: curl * (0.4 + rng.float()),
    ends_at: 0.42 + 0.14 * rng.float(),
  })
}

fn heat_speed(point: Vector, veins: [Vein], ripple: F64) -> F64 {
  (angle, radius) = (point.angle(), point.length())
  var speed = 1.0 + 0.3 * (9.0 * point.x + ripple).sin() * (8.0 * point.y - 2.0 * ripple).sin()
  for vein in veins {
    aside = (angle - vein.angle - vein.curl * (1.0 - radius) + pi).floor_mod(tau) - pi
    speed += 4.5 * ease(1.0 - aside.abs() * radius / 0.07) * ease((radius - vein.ends_at) / 0.15)
  }

  speed
}

// When the heat reaches each cell. This is the fast sweeping method, which crosses the grid from
// each corner in turn and lets every cell learn from its neighbors.
fn spread(depths: [F64], crossing_times: [F64]) -> List<F64> {
  var arrivals = depths.map(depth => if depth < cell_width { depth } else { unreached })
  last = cells_across - 1
  for sweep in 0..12 {
    for down in 1..last {
      row = if sweep % 4 < 2 { down } else { last - down }
      for across in 1..last {
        cell = row * cells_across + (if sweep % 2 == 0 { across } else { last - across })
        if depths[cell] < cell_width { continue }
        beside = min(arrivals[cell - 1], arrivals[cell + 1])
        above = min(arrivals[cell - cells_across], arrivals[cell + cells_across])
        arrivals[cell] = min(arrivals[cell], arrival(beside, above, crossing_times[cell]))
      }
    }
  }

  arrivals
}

// When a straight front gets to a cell, given when it passed a neighbor on each axis.
fn arrival(one: F64, other: F64, crossing_time: F64) -> F64 {
  gap = (one - other).abs()
  if gap >= crossing_time { return min(one, other) + crossing_time }
  (one + other + (2.0 * crossing_time * crossing_time - gap * gap).sqrt()) / 2.0
}
