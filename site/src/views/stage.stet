// The canvas, and the loop that runs the game and paints it.
import browser
import ../controls
import ../game
import ../paint/dining_table { paint_table }
import ../paint/finale { paint_finale }
import ../paint/oven { Sheets, paint_oven }
import ../paint/shapes { begin_picture }

// A longer gap between frames, as when the device stalls, counts as this many milliseconds.
const longest_frame = 250

var pixels = sharp_size()

// The canvas is never larger than the window's shorter side. Its size is rounded up, so that it
// isn't made afresh at every moment of a resize.
fn sharp_size() -> Int {
  (width, height) = Window.size()
  (F64(min(width, height)) * window.device_pixel_ratio).to_int_clamped(300, 1500).ceil_div(50) * 50
}

task follow_window {
  loop {
    await Window.wait_for(["resize"])
    @pixels = sharp_size()
  }
}

fn animate(canvas: HTMLCanvasElement) {
  pen = canvas.get_context("2d") else return
  var sheets = Sheets(game.bake, @pixels)
  var last_frame = await Window.next_frame()
  loop {
    now = await Window.next_frame()
    game.pass_time((now.floor() - last_frame.floor()).to_int_clamped(0, longest_frame))
    last_frame = now
    sheets.catch_up(game.bake, game.marbling, @pixels)
    begin_picture(pen)
    match game.scene {
      :kitchen | :eve(_) | :oven(_) | :paused(_) => {
        paint_oven(pen, game.bake, game.marbling, sheets, game.marked_slice, game.place_back)
      }
      :serving(feast, _, outcome) => paint_table(pen, game.bake, feast, sheets, outcome)
      :finale(holiday, seconds) => paint_finale(pen, holiday, seconds)
    }
  }
}

// The seed lets a test pour the same cake, and hold the picture up against it.
pub view Stage() {
  <canvas
    id="cake"
    width={@pixels}
    height={@pixels}
    tabindex="-1"
    role="img"
    aria-label="The cake"
    data-seed={game.bake.seed}
    on.mount={await animate(element)}
    on.pointerdown={controls.pointer_down(event)}
    on.pointermove={controls.pointer_move(event)}
    on.pointerup={controls.pointer_up(event)}
    on.pointercancel={controls.pointer_up(event)}
    on.contextmenu={controls.context_menu(event)}
  ></canvas>
}
