// Streaks of spice that show the currents. They have no effect on the bean.
import random { Rng }
import ./bake { Bake }
import ./vector { Vector, random_point }

// How many streaks there'd be if the whole tin were runny.
const streaks_in_tin = 400.0
const mean_lifetime = 6.5

const seconds_between_points = 0.2
const longest_trail = 12

// The trail runs from the tail to the head.
pub data Streak { trail: List<Vector>, lifetime: F64, shade: Int, age: F64 = 0.0 }

pub type Marbling {
  pub readonly flowing: List<Streak> = [],
  // A streak that the crust has caught stays as it was, for good.
  pub readonly baked_in: List<Streak> = [],
  owed: F64 = 0.0,
  rng: Rng,
}

// The batter has just been stirred, so it starts out streaked.
pub fn Marbling.new(bake: Bake) -> Marbling {
  var marbling = Marbling { rng: random.new(1) }
  marbling.advance(bake, mean_lifetime)
  marbling
}

// Longer steps would turn the curves into zigzags.
pub fn Marbling.advance(edit self, bake: Bake, seconds: F64) {
  steps = (seconds / 0.1).ceil()
  for _ in 0..steps.to_int_clamped() { @step(bake, seconds / steps) }
}

fn Marbling.step(edit self, bake: Bake, seconds: F64) {
  @add_streaks(bake, seconds)
  for edit streak in @flowing {
    if bake.cake.batter.is_set(streak.head().spot()) {
      @baked_in.push(streak)
      streak.age = streak.lifetime
    } else {
      streak.flow(bake, seconds)
    }
  }

  @flowing.retain(streak => streak.age < streak.lifetime)
}

fn Marbling.add_streaks(edit self, bake: Bake, seconds: F64) {
  @owed += streaks_in_tin / mean_lifetime * seconds
  while @owed >= 1.0 {
    @owed -= 1.0
    point = random_point(edit @rng)
    if bake.cake.batter.is_set(point.spot()) { continue }
    lifetime = mean_lifetime * (0.7 + 0.6 * @rng.float())
    @flowing.push(Streak { trail: [point, point], lifetime, shade: @rng.below(3) })
  }
}

pub fn Streak.head(self) -> Vector { @trail[@trail.size - 1] }

// From 0 when the streak appears, up to 1, and back to 0 as it's stirred away.
pub fn Streak.strength(self) -> F64 { min(@age, @lifetime - @age).clamp(0.0, 1.0) }

fn Streak.flow(edit self, bake: Bake, seconds: F64) {
  head = @head() + bake.currents.flow_at(bake.cake.batter, @head()) * seconds
  @trail[@trail.size - 1] = head
  if ((@age + seconds) / seconds_between_points).floor() > (@age / seconds_between_points).floor() {
    @trail.push(head)
    if @trail.size > longest_trail { _ = @trail.remove(0) }
  }

  @age += seconds
}
