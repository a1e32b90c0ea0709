// What each key does, and what the pointer does on the cake.
import browser
import ./game
import ./held
import ./oven/vector { Vector }
import ./paint/shapes { picture_reach }

const main_button = 0

pub fn key_down(event: KeyEvent) {
  if event.ctrl or event.meta or event.alt { return }

  // These keys would scroll the page, even if the bean has just been baked in.
  is_baking = game.scene is :oven(_) and not game.bake.cake.batter.is_done()
  direction = direction_of(event.code)
  if is_baking and (direction is not none or event.code == "Space") { event.prevent_default() }

  // A key that goes down in the kitchen or in a pause may still be held when the oven starts. One
  // that steers is for nothing else, whatever it types.
  if direction is some(way) { return held.add_key(event.code, way) }

  if event.repeat { return }
  if event.code == "Escape" or is_key_for("p", event) {
    if game.is_paused { game.resume() } else { game.pause() }
  }

  if is_key_for("b", event) { game.double_back() }
  if event.code == "Space" { game.wriggle() }
}

pub fn key_up(event: KeyEvent) { held.remove_key(event.code) }

// Keys are known by their place on the keyboard, so WASD works in any layout.
fn direction_of(code: Str) -> Vector? {
  match code {
    "ArrowUp" | "KeyW" => Vector { y: -1.0 }
    "ArrowDown" | "KeyS" => Vector { y: 1.0 }
    "ArrowLeft" | "KeyA" => Vector { x: -1.0 }
    "ArrowRight" | "KeyD" => Vector { x: 1.0 }
    else => none
  }
}

// Whether this is the key for a small letter. That goes by what it types, unless that's from
// another alphabet, and then by its place.
fn is_key_for(letter: Str, event: KeyEvent) -> Bool {
  if is_of_another_alphabet(event.key) { return event.code == "Key{letter.upper_ascii()}" }
  event.key.lower_ascii() == letter
}

// Some alphabets' vowels are marks, as in Thai.
fn is_of_another_alphabet(typed: Str) -> Bool {
  RegExp(`^(?!\p{Script=Latin})[\p{Letter}\p{Mark}]`, "u").test(typed)
}

pub fn pointer_down(event: PointerEvent) {
  if event.button != main_button { return }
  held.add_pointer(event.id, point_of(event))
  if game.is_paused { game.resume() } else { game.wriggle() }
}

pub fn pointer_move(event: PointerEvent) { held.move_pointer(event.id, point_of(event)) }

pub fn pointer_up(event: PointerEvent) { held.remove_pointer(event.id) }

// A finger that's steering mustn't open the browser's menu. If that does open, the page won't hear
// what's let go.
pub fn context_menu(event: PointerEvent) {
  if game.is_swimming { event.prevent_default() } else { held.clear() }
}

fn point_of(event: PointerEvent) -> Vector {
  Vector { x: event.x / event.width - 0.5, y: event.y / event.height - 0.5 } * (2.0 * picture_reach)
}

// A key that's let go in another window is never reported, and nobody is watching the oven.
task pause_when_away {
  loop {
    await Window.wait_for(["blur", "visibilitychange"])
    held.clear()
    game.pause()
  }
}
