// The keys and pointers that are held down, and how they steer the bean. controls.stet fills it in.
import ./oven/swimmer { Steering }
import ./oven/vector { Vector }

data Pointer { id: Int, point: Vector }

// Each key's direction, by its code.
var keys = Map<Text, Vector>()

// In the order that they were pressed.
var pointers = List<Pointer>()

// The first finger steers until it's lifted, which leaves a second one free to tap.
pub fn steering() -> Steering {
  if @pointers.first() is some(pointer) { return :to(pointer.point) }
  var total = Vector {}
  for _, direction in @keys { total += direction }
  :along(total)
}

pub fn add_key(code: Str, direction: Vector) { @keys[code] = direction }

pub fn remove_key(code: Str) { _ = @keys.swap_remove(code) }

pub fn add_pointer(id: Int, point: Vector) { @pointers.push(Pointer { id, point }) }

pub fn move_pointer(id: Int, point: Vector) {
  for edit pointer in @pointers {
    if pointer.id == id { pointer.point = point }
  }
}

pub fn remove_pointer(id: Int) { @pointers.retain(pointer => pointer.id != id) }

pub fn clear() {
  @keys.clear()
  @pointers.clear()
}
