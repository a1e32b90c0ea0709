// The button for whatever can be pressed during a bake. A browser makes no click of a tap if
// another finger is down at any time during it, so this one hears those taps itself.
import browser

// The page's runtime drops the second half of a double click by these limits too.
const double_tap_milliseconds = 500.0
const double_tap_pixels = 24.0

data Press { time: F64, x: F64, y: F64 }

// Whether a second finger has landed since the screen was last bare.
var is_crowded = false
var fingers_landed = 0
var last_press: Press? = none

// This has to hear every pointer that goes down on the page.
pub fn count_finger(event: PointerEvent) {
  if event.touch and browser.event_of(event.handle)?.as<browser.PointerEvent>() is some(finger) {
    @is_crowded = not finger.is_primary
    @fingers_landed += 1
  }
}

pub view Button(children: view(), is_disabled: Bool = false, on.press, ...button) {
  // The finger that landed on this button, for as long as it stays there.
  var finger: Int? = none

  // These came before this button did, so they were meant for whatever was in its place.
  var fingers_before = @fingers_landed
  var press_before = @last_press

  fn press(event: PointerEvent) {
    @last_press = press_of(event)
    on.press()
  }

  <button
    ...
    disabled={is_disabled}
    on.click={if not event.touch or @fingers_landed > @fingers_before { press(event) }}
    on.pointerdown={
      if not event.touch { return }
      @finger = event.id
      let_finger_leave(event)
    }
    on.pointerleave={if @finger == event.id { @finger = none }}
    on.pointerup={
      if @finger != event.id or not @is_crowded or is_disabled { return }
      if @press_before is some(first) and is_double_tap(first, press_of(event)) { return }
      press(event)
    }
  >
    children()
  </button>
}

fn press_of(event: PointerEvent) -> Press {
  Press { time: event.time_stamp, x: event.client_x, y: event.client_y }
}

fn is_double_tap(first: Press, second: Press) -> Bool {
  second.time - first.time < double_tap_milliseconds
    and (second.x - first.x).hypot(second.y - first.y) <= double_tap_pixels
}

// A finger otherwise counts as over the element that it landed on, wherever it slides.
fn let_finger_leave(event: PointerEvent) {
  if browser.event_of(event.handle)?.target?.as<Element>() is some(target) {
    target.release_pointer_capture(event.id)
  }
}
