// How the bean tries to move. Where it really goes is up to the rules.
import math { pi, tau }
import ../rules/batter { Batter }
import ./vector { Vector, toward }

pub const bean_radius = 0.045

const swim_speed = 0.18
const wriggle_speed = 0.5
const seconds_between_wriggles = 1.3

const ride_seconds = 2.0
const ride_speed = 0.3

const daze_seconds = 0.9
const rebound_speed = 0.3

// A current can pin the bean against fruit, so after a daze it gets this long to swim clear.
const grace_seconds = 1.2

// How quickly the batter soaks up a change of speed, each second.
const drag = 3.5

// The bean slows down when it's this close to where it's going, so that it doesn't jitter there.
const braking_distance = 0.04

// What the player is asking for.
pub type Steering = drift | along(Vector) | to(Vector)

pub fn Steering.heading_from(self, position: Vector) -> Vector {
  match self {
    :drift => Vector {}
    :along(direction) => direction.with_length(1.0)
    :to(point) => ((point - position) / braking_distance).limited_to(1.0)
  }
}

// The bean's velocity is measured against the batter round it.
pub type Swimmer {
  pub readonly velocity: Vector = Vector {},
  pub readonly facing: F64 = 0.0,
  pub readonly distance_swum: F64 = 0.0,
  rest_left: F64 = 0.0,
  ride_left: F64 = 0.0,
  daze_left: F64 = 0.0,
  grace_left: F64 = 0.0,
}

pub fn Swimmer.new(facing: F64) -> Swimmer { Swimmer { facing } }

// From 0 just after a wriggle, to 1 when the bean is ready for another.
pub fn Swimmer.readiness(self) -> F64 { 1.0 - @rest_left / seconds_between_wriggles }

pub fn Swimmer.is_riding(self) -> Bool { @ride_left > 0.0 }

// From 0 when the bean catches a bubble, to 1 when that reaches the surface.
pub fn Swimmer.ride_progress(self) -> F64 { 1.0 - @ride_left / ride_seconds }

pub fn Swimmer.catch_bubble(edit self) { @ride_left = ride_seconds }

pub fn Swimmer.is_dazed(self) -> Bool { @daze_left > 0.0 }

// A bean in a bubble floats over the fruit.
pub fn Swimmer.can_be_bumped(self) -> Bool { @grace_left == 0.0 and not @is_riding() }

pub fn Swimmer.bounce(edit self, direction: Vector) {
  @velocity = direction.with_length(rebound_speed)
  @daze_left = daze_seconds
  @grace_left = daze_seconds + grace_seconds
}

// A bubble that it was riding is gone.
pub fn Swimmer.come_to_rest(edit self) {
  @velocity = Vector {}
  @ride_left = 0.0
  @daze_left = 0.0
}

// A heading of length 1 asks for full speed.
pub fn Swimmer.swim(edit self, heading: Vector, runniness: F64, seconds: F64) {
  @velocity += (heading * @top_speed(runniness) - @velocity) * (drag * seconds)
  @distance_swum += @velocity.length() * seconds
  if @is_dazed() {
    @facing += tau * seconds / daze_seconds
  } else if heading.length() > 0.0 {
    @facing += ((heading.angle() - @facing + pi).floor_mod(tau) - pi) * 10.0 * seconds
  }

  @rest_left = max(0.0, @rest_left - seconds)
  @ride_left = max(0.0, @ride_left - seconds)
  @daze_left = max(0.0, @daze_left - seconds)
  @grace_left = max(0.0, @grace_left - seconds)
}

fn Swimmer.top_speed(self, runniness: F64) -> F64 {
  if @is_riding() { return ride_speed }
  if @is_dazed() { 0.0 } else { swim_speed * (0.7 + 0.3 * runniness) }
}

// Darts along the heading, or straight ahead if there's none. Returns false if it's too soon.
pub fn Swimmer.wriggle(edit self, heading: Vector) -> Bool {
  if @rest_left > 0.0 or @is_dazed() { return false }
  if heading.length() > 0.0 { @facing = heading.angle() }
  @velocity = toward(@facing) * wriggle_speed
  @rest_left = seconds_between_wriggles
  true
}

// The rising cake nudges the bean along ahead of it. That's weaker than a swim, so the bean can
// settle where it likes by pressing into the crust.
pub fn nudge_from_crust(batter: Batter, position: Vector) -> Vector {
  var nudge = Vector {}
  for feeler in 0..12 {
    direction = toward(tau * F64(feeler) / 12.0)
    if batter.is_set((position + direction * bean_radius).spot()) { nudge -= direction }
  }

  (nudge * 0.035).limited_to(0.085)
}
