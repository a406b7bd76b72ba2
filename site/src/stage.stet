// The canvas, and the loop that paints it.
import browser
import ./game
import ./pointer
import ./scene/layout { Layout }
import ./scene/picture { Scene }

fn animate(canvas: HTMLCanvasElement) {
  pen = canvas.get_context("2d") else return
  loop {
    now = await Window.next_frame()
    (width, height) = (F64(canvas.client_width), F64(canvas.client_height))
    if width == 0.0 or height == 0.0 { continue }
    match_screen(canvas, width, height)
    pen.set_transform(F64(canvas.width) / width, 0, 0, F64(canvas.height) / height, 0, 0)
    scene = Scene { crossing: game.crossing, draft: game.draft, time: now / 1000.0 }
    scene.paint(pen, Layout(game.crossing.bridge, width, height))
  }
}

// Gives the canvas a pixel for each of the screen's. More than two across aren't worth their cost.
fn match_screen(canvas: HTMLCanvasElement, width: F64, height: F64) {
  ratio = min(window.device_pixel_ratio, 2.0)
  columns = (width * ratio).round().to_int_clamped(1, 8192)
  rows = (height * ratio).round().to_int_clamped(1, 8192)
  if canvas.width != columns { canvas.width = columns }
  if canvas.height != rows { canvas.height = rows }
}

pub view Stage() {
  <div class="stage">
    <canvas
      role="img"
      aria-label="The ice bridge"
      on.mount={await animate(element)}
      on.pointerdown={pointer.press(event)}
      on.pointermove={pointer.move(event)}
      on.pointerup={pointer.release(event)}
      on.pointercancel={pointer.cancel(event)}
    ></canvas>
  </div>
}
