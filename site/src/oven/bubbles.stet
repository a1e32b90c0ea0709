// Bubbles form near the hot crust, swell, and drift up the dome of the cake until they pop.
import random { Rng }
import ../rules/batter { Batter }
import ../rules/spot { Spot }
import ./currents { Currents }
import ./firmness { carry, inward, seconds_left }
import ./skewer { distance_from }
import ./vector { Vector, ease, position_of, random_point }

const most_bubbles = 4
const lifetime = 9.0

// How fast a bubble climbs toward the softest batter, with or without a bean in it.
pub const rising_speed = 0.06

pub data Bubble { spot: Spot, age: F64 = 0.0 }

pub fn Bubble.position(self) -> Vector { position_of(@spot) }

pub fn Bubble.radius(self) -> F64 { 0.04 * ease(@age) + 0.025 * @age / lifetime }

// Bubbles gather in the middle, where they'd often give a waiting bean its last glimpse in time to
// leave before the skewer came. So in a cake that has one, they pop as they reach its patch.
pub fn Bubble.is_spent(self, batter: Batter) -> Bool {
  @age >= lifetime
    or batter.is_set(@spot)
    or (batter.patch is some(patch) and distance_from(patch, @position()) < 0.0)
}

pub fn Bubble.rise(edit self, batter: Batter, currents: Currents, seconds: F64) {
  velocity =
    currents.flow_at(batter, @position()) * 0.6 + inward(batter, @position()) * rising_speed
  @spot = carry(batter, @spot, velocity * seconds)
  @age += seconds
}

// The fewer bubbles there are, the likelier a new one is, so the player seldom waits long. It forms
// in batter that's warm but not yet setting.
pub fn maybe_bubble(batter: Batter, count: Int, seconds: F64, edit rng: Rng) -> Bubble? {
  if not rng.chance(0.7 * F64(most_bubbles - count) * seconds) { return none }
  point = random_point(edit rng)
  if 4.0 < seconds_left(batter, point) < 24.0 { Bubble { spot: point.spot() } } else { none }
}
