// Turns held keys and a held pointer into steering for the bean.
import browser
import ./oven/swimmer { Steering }
import ./oven/vector { Vector }
import ./paint/shapes { picture_reach }

data Hold { pointer_id: Int, point: Vector }

var held_keys = Set<Text>()

// In the order that they were pressed.
var holds = List<Hold>()

// Keys are known by their place on the keyboard, so WASD works in any layout.
fn direction_of(code: Str) -> Vector? {
  match code {
    "ArrowUp" | "KeyW" => Vector { y: -1.0 }
    "ArrowDown" | "KeyS" => Vector { y: 1.0 }
    "ArrowLeft" | "KeyA" => Vector { x: -1.0 }
    "ArrowRight" | "KeyD" => Vector { x: 1.0 }
    else => none
  }
}

// Whether this is the key for a small letter. That goes by what it types, unless that's from
// another alphabet, and then by its place. A key that steers is for nothing else.
pub fn is_key_for(letter: Str, event: KeyEvent) -> Bool {
  if direction_of(event.code) is not none { return false }
  if is_of_another_alphabet(event.key) { return event.code == "Key{letter.upper_ascii()}" }
  event.key.lower_ascii() == letter
}

// Some alphabets' vowels are marks, as in Thai.
fn is_of_another_alphabet(typed: Str) -> Bool {
  RegExp(`^(?!\p{Script=Latin})[\p{Letter}\p{Mark}]`, "u").test(typed)
}

pub fn steering() -> Steering {
  if @holds.first() is some(hold) { return :to(hold.point) }
  var direction = Vector {}
  for code in @held_keys { direction += direction_of(code) else Vector {} }
  :along(direction)
}

// Returns false for a key that doesn't steer.
pub fn press_key(code: Str) -> Bool {
  if direction_of(code) is none { return false }
  @held_keys.add(code)
  true
}

pub fn release_key(code: Str) { @held_keys.swap_remove(code) }

// The first finger steers until it's lifted, which leaves a second one free to tap.
pub fn press_pointer(event: PointerEvent) {
  @holds.push(Hold { pointer_id: event.id, point: point_of(event) })
}

pub fn move_pointer(event: PointerEvent) {
  for edit hold in @holds {
    if hold.pointer_id == event.id { hold.point = point_of(event) }
  }
}

pub fn release_pointer(event: PointerEvent) { @holds.retain(hold => hold.pointer_id != event.id) }

// For when the page won't hear what's let go.
pub fn release_all() {
  @held_keys = Set<Text>()
  @holds.clear()
}

fn point_of(event: PointerEvent) -> Vector {
  Vector { x: event.x / event.width - 0.5, y: event.y / event.height - 0.5 } * (2.0 * picture_reach)
}
