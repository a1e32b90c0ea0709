// Fruit drops through the bean's level of the batter, and slides toward the tin as it sinks.
import math { tau }
import random { Rng }
import ../rules/batter { Batter }
import ../rules/spot { Spot }
import ./currents { Currents }
import ./firmness { carry, inward, seconds_left }
import ./vector { Vector, position_of, random_point }

// A piece is above the bean until it's this many seconds old, which gives the player warning.
pub const arrives_at = 1.2

// After this it's below the bean, and soon out of sight.
pub const leaves_at = 12.0
pub const vanishes_at = 14.0

const sliding_speed = 0.025

pub table Kind | radius: F64 {
  cherry       | 0.05
  raisin       | 0.036
  orange       | 0.058
}

pub data Fruit { kind: Kind, spot: Spot, angle: F64 = 0.0, age: F64 = 0.0 }

pub fn Fruit.position(self) -> Vector { position_of(@spot) }

pub fn Fruit.is_in_the_way(self, batter: Batter) -> Bool {
  arrives_at <= @age < leaves_at and not batter.is_set(@spot)
}

// A piece that the crust has caught stays in the cake, just as it was.
pub fn Fruit.sink(edit self, batter: Batter, currents: Currents, seconds: F64) {
  claim if batter.is_set(old @spot) {
    identical(self, old self)
  } else {
    batter.is_open_between(old @spot, @spot)
  }

  if batter.is_set(@spot) { return }
  flow = currents.flow_at(batter, @position())
  @spot = carry(batter, @spot, (flow * 0.6 - inward(batter, @position()) * sliding_speed) * seconds)
  @angle += 4.0 * flow.x * seconds
  @age += seconds
}

// `rate` is how many pieces would come each second if the whole tin were soft.
pub fn maybe_fruit(batter: Batter, rate: F64, seconds: F64, edit rng: Rng) -> Fruit? {
  if not rng.chance(rate * seconds) { return none }
  point = random_point(edit rng)
  if seconds_left(batter, point) < 4.0 { return none }
  Fruit { kind: Kind.all[rng.below(Kind.all.size)], spot: point.spot(), angle: rng.float() * tau }
}
