// Turns held keys and a held pointer into a heading for the bean.
import ./oven/vector { Vector }
import ./paint/shapes { picture_reach }

// The bean slows down when it's this close to the pointer, so that it doesn't jitter round it.
const braking_distance = 0.04

data Hold { pointer_id: Int, point: Vector }

var held_keys = Set<Text>()
var hold: Hold? = none

// Keys are known by their place on the keyboard, so WASD works in any layout.
fn direction_of(code: Str) -> Vector? {
  match code {
    "ArrowUp" | "KeyW" => Vector { y: -1.0 }
    "ArrowDown" | "KeyS" => Vector { y: 1.0 }
    "ArrowLeft" | "KeyA" => Vector { x: -1.0 }
    "ArrowRight" | "KeyD" => Vector { x: 1.0 }
    else => none
  }
}

pub fn heading_from(bean: Vector) -> Vector {
  if @hold is some(hold) {
    return ((hold.point - bean) / braking_distance).limited_to(1.0)
  }

  var heading = Vector {}
  for code in @held_keys { heading += direction_of(code) else Vector {} }
  heading.with_length(1.0)
}

// Returns false for a key that doesn't steer.
pub fn press_key(code: Str) -> Bool {
  if direction_of(code) is none { return false }
  @held_keys.add(code)
  true
}

pub fn release_key(code: Str) { @held_keys.swap_remove(code) }

// The first finger steers until it's lifted, which leaves a second one free to tap.
pub fn press_pointer(event: PointerEvent) {
  if @hold is none {
    @hold = Hold { pointer_id: event.id, point: point_of(event) }
  }
}

pub fn move_pointer(event: PointerEvent) {
  if @hold?.pointer_id == event.id {
    @hold = Hold { pointer_id: event.id, point: point_of(event) }
  }
}

pub fn release_pointer(event: PointerEvent) {
  if @hold?.pointer_id == event.id { @hold = none }
}

pub fn release_all() {
  @held_keys = Set<Text>()
  @hold = none
}

fn point_of(event: PointerEvent) -> Vector {
  Vector { x: event.x / event.width - 0.5, y: event.y / event.height - 0.5 } * (2.0 * picture_reach)
}
