import math { tau }
import random { Rng }
import ../rules/spot { Spot, cake_radius, reach }

// A position or a velocity, in radii of the cake, with y pointing down.
pub data Vector { x: F64 = 0.0, y: F64 = 0.0 }
pub Vector is vector

// Angles are measured as on a clock, from the top.
pub fn toward(angle: F64) -> Vector { Vector { x: angle.sin(), y: -angle.cos() } }

pub fn Vector.angle(self) -> F64 { @x.atan2(-@y) }

pub fn Vector.length(self) -> F64 { (@x * @x + @y * @y).sqrt() }

pub fn Vector.distance_to(self, other: Vector) -> F64 { (self - other).length() }

// A vector of zero has no direction, and stays zero.
pub fn Vector.with_length(self, length: F64) -> Vector {
  if @length() == 0.0 { self } else { self * (length / @length()) }
}

pub fn Vector.limited_to(self, length: F64) -> Vector { @with_length(min(@length(), length)) }

// Anywhere within the widest part of the tin, with no place likelier than another.
pub fn random_point(edit rng: Rng) -> Vector { toward(rng.float() * tau) * rng.float().sqrt() }

pub fn position_of(spot: Spot) -> Vector {
  Vector { x: F64(spot.x), y: F64(spot.y) } / F64(cake_radius)
}

// The nearest spot that the rules cover.
pub fn Vector.spot(self) -> Spot {
  Spot {
    x: (@x * F64(cake_radius)).round().to_int_clamped(-reach, reach - 1),
    y: (@y * F64(cake_radius)).round().to_int_clamped(-reach, reach - 1),
  }
}

// Rises gently from 0 to 1 as `amount` does, and stays level on either side.
pub fn ease(amount: F64) -> F64 {
  part = amount.clamp(0.0, 1.0)
  part * part * (3.0 - 2.0 * part)
}
