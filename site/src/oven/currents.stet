// The batter rolls in eddies, which wander slowly round the tin.
import math { tau }
import random { Rng }
import ../rules/batter { Batter }
import ./firmness { runniness }
import ./vector { Vector, toward }

const eddy_count = 6

// `spin` is about the fastest that the eddy flows, and is positive if it turns clockwise.
data Eddy { center: Vector, radius: F64, spin: F64 }

pub type Currents { eddies: List<Eddy>, strength: F64, wander: F64 }

// Neighbors in the ring of eddies turn opposite ways, like gears, round one in the middle.
pub fn Currents.new(strength: F64, edit rng: Rng) -> Currents {
  first = rng.float() * tau
  hand = if rng.chance(0.5) { 1.0 } else { -1.0 }
  var eddies = List.filled_by(eddy_count, index => Eddy {
    center: toward(first + tau * F64(index) / F64(eddy_count)) * (0.46 + 0.14 * rng.float()),
    radius: 0.42 + 0.12 * rng.float(),
    spin: if index % 2 == 0 { strength } else { -strength },
  })

  eddies.push(Eddy { center: Vector {}, radius: 0.6, spin: strength * hand })
  Currents { eddies, strength, wander: -0.05 * hand }
}

pub fn Currents.advance(edit self, seconds: F64) {
  for edit eddy in @eddies {
    eddy.center = toward(eddy.center.angle() + @wander * seconds) * eddy.center.length()
  }
}

// The batter flows along the level lines of this height. It's flat wherever the batter has set, so
// the currents bend round the cake instead of running into it.
fn Currents.height_at(self, batter: Batter, point: Vector) -> F64 {
  var height = 0.0
  for eddy in @eddies {
    offset = (point - eddy.center) / eddy.radius
    closeness = max(0.0, 1.0 - offset.x * offset.x - offset.y * offset.y)
    height += eddy.spin * eddy.radius * 0.65 * closeness * closeness
  }

  height * runniness(batter, point)
}

// The batter's velocity, in radii a second.
pub fn Currents.flow_at(self, batter: Batter, point: Vector) -> Vector {
  claim if batter.is_set(point.spot()) { identical(result, Vector {}) }

  if batter.is_set(point.spot()) { return Vector {} }
  (right, down) = (Vector { x: 0.02 }, Vector { y: 0.02 })
  slope_x = (@height_at(batter, point + right) - @height_at(batter, point - right)) / 0.04
  slope_y = (@height_at(batter, point + down) - @height_at(batter, point - down)) / 0.04
  Vector { x: slope_y, y: -slope_x }.limited_to(1.4 * @strength)
}
