// Sugar pearls are too heavy to drift. Each lies deeper in the cake than the last, so the crust
// takes them one at a time.
import random { Rng }
import ../rules/batter { Batter }
import ./firmness { seconds_left }
import ./skewer { distance_from }
import ./vector { Vector, random_point }

pub const pearl_count = 5
pub const pearl_radius = 0.028

pub fn scatter_pearls(batter: Batter, bean: Vector, edit rng: Rng) -> List<Vector> {
  var taken: List<Vector> = [bean]
  for pearl in 0..pearl_count {
    deadline = F64(batter.done_at) / 1000.0 * (0.4 + 0.08 * F64(pearl))
    candidates = List
      .filled_by(200, _ => random_point(edit rng))
      .filter(point => is_clear_of_patch(batter, point))
    best = candidates.min_by(point => {
      room = taken.map(other => other.distance_to(point)).min() else panic("the bean is there")
      (seconds_left(batter, point) - deadline).abs() + 30.0 * max(0.0, 0.45 - room)
    })

    taken.push(best else panic("there are candidates"))
  }

  taken[1..]
}

fn is_clear_of_patch(batter: Batter, point: Vector) -> Bool {
  patch = batter.patch else return true
  distance_from(patch, point) > 2.0 * pearl_radius
}
