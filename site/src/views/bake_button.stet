// Use a BakeButton in place of a <button> for whatever can be pressed during a bake or its pause,
// when a finger may be steering. A browser makes no click of a tap if another finger is down at any
// time during it, so this button hears those taps itself.
import browser

// The page's runtime drops the second half of a double click by these limits too.
const double_tap_milliseconds = 500.0
const double_tap_pixels = 24.0

data Press { time: F64, x: F64, y: F64 }

// What has happened anywhere on the page. The screen is crowded once a second finger lands, and
// until a finger lands on it bare.
data Touches { fingers_landed: Int = 0, is_crowded: Bool = false, last_press: Press? = none }

var touches = Touches {}

task watch_fingers {
  document.on_pointerdown(event => {
    if event.pointer_type != "touch" { return }
    @touches.fingers_landed += 1
    @touches.is_crowded = not event.is_primary
  })

  await until false
}

pub view BakeButton(children: view(), is_disabled: Bool = false, on.press, ...button) {
  // All of this was meant for whatever was in this button's place before it appeared.
  var earlier = @touches

  // The finger that landed on this button, for as long as it stays there.
  var finger: Int? = none

  fn press(event: PointerEvent) {
    @touches.last_press = press_of(event)
    on.press()
  }

  fn click(event: PointerEvent) {
    landed_before_this_appeared = event.touch and @touches.fingers_landed == @earlier.fingers_landed
    if not landed_before_this_appeared { press(event) }
  }

  fn land(event: PointerEvent) {
    if not event.touch { return }
    @finger = event.id
    let_finger_leave(event)
  }

  fn lift(event: PointerEvent) {
    has_been_elsewhere = @finger != event.id
    will_come_as_a_click = not @touches.is_crowded
    repeats_another_buttons_tap =
      @earlier.last_press is some(first) and is_double_tap(first, press_of(event))

    if is_disabled or has_been_elsewhere or will_come_as_a_click or repeats_another_buttons_tap {
      return
    }

    press(event)
  }

  <button
    ...
    disabled={is_disabled}
    on.click={click(event)}
    on.pointerdown={land(event)}
    on.pointerleave={if @finger == event.id { @finger = none }}
    on.pointerup={lift(event)}
  >
    children()
  </button>
}

fn press_of(event: PointerEvent) -> Press {
  Press { time: event.time_stamp, x: event.client_x, y: event.client_y }
}

fn is_double_tap(first: Press, second: Press) -> Bool {
  second.time - first.time < double_tap_milliseconds
    and (second.x - first.x).hypot(second.y - first.y) <= double_tap_pixels
}

// A finger otherwise counts as over the element that it landed on, wherever it slides.
fn let_finger_leave(event: PointerEvent) {
  if browser.event_of(event.handle)?.target?.as<Element>() is some(target) {
    target.release_pointer_capture(event.id)
  }
}
