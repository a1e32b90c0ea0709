import ./controls
import ./game
import ./stage { Stage }

fn press_key(event: KeyEvent) {
  if event.ctrl or event.meta or event.alt { return }
  if controls.press_key(event.code) {
    event.prevent_default()
  } else if event.code == "Space" {
    event.prevent_default()
    game.wriggle()
  }
}

view Page() {
  <main on.keydown={press_key(event)} on.keyup={controls.release_key(event.code)}><Stage/></main>
}
