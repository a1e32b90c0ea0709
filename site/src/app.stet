import browser
import ./oven/bake { Bake }
import ./paint/oven { Sheets, paint_oven }
import ./paint/shapes { begin_picture }

var bake = Bake(:brioche, Random.below(1_000_000_000))

fn animate(canvas: HTMLCanvasElement) {
  pen = canvas.get_context("2d") else return
  sheets = Sheets(@bake, canvas.width)
  var last_frame = await Window.next_frame()
  loop {
    now = await Window.next_frame()
    @bake.advance((now.floor() - last_frame.floor()).to_int_clamped(0, 250))
    last_frame = now
    begin_picture(pen)
    paint_oven(pen, @bake, sheets)
  }
}

view Page() {
  <main>
    <canvas
      width="800"
      height="800"
      role="img"
      aria-label="The cake"
      on.mount={await animate(element)}
    ></canvas>
  </main>
}
