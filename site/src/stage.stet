// The canvas, and the loop that paints it.
import browser
import ./game
import ./pointer
import ./rules/party { Traveler }
import ./scene/layout { Layout }
import ./scene/motion { Motion }
import ./scene/picture { Scene }

// A hidden tab gets no frames, so a long gap between two counts as this many seconds.
const longest_frame = 0.25

var motion = Motion.settled(game.crossing)
var spotlight: Traveler? = none

pub fn watch_again() { @motion = Motion.rewound() }
pub fn pick_out(traveler: Traveler?) { @spotlight = traveler }

fn animate(canvas: HTMLCanvasElement) {
  pen = canvas.get_context("2d") else return
  var last_frame = await Window.next_frame()
  loop {
    is_still = Window.matches_media("(prefers-reduced-motion: reduce)")
    paint(canvas, pen, if is_still { 0.0 } else { last_frame / 1000.0 })
    now = await Window.next_frame()
    _ = @motion.advance(game.crossing, min((now - last_frame) / 1000.0, longest_frame))
    if is_still { @motion = Motion.settled(game.crossing) }
    last_frame = now
  }
}

fn paint(canvas: HTMLCanvasElement, pen: CanvasRenderingContext2D, time: F64) {
  (width, height) = (F64(canvas.client_width), F64(canvas.client_height))
  if width == 0.0 or height == 0.0 { return }
  match_screen(canvas, width, height)
  pen.set_transform(F64(canvas.width) / width, 0, 0, F64(canvas.height) / height, 0, 0)
  scene = Scene {
    layout: Layout(game.crossing.bridge, width, height),
    crossing: game.crossing,
    draft: game.draft,
    motion: @motion,
    spotlight: if game.crossing.is_complete() { @spotlight } else { none },
    time,
  }

  scene.paint(pen)
}

// Gives the canvas a pixel for each of the screen's. More than two across aren't worth their cost.
fn match_screen(canvas: HTMLCanvasElement, width: F64, height: F64) {
  ratio = min(window.device_pixel_ratio, 2.0)
  columns = (width * ratio).round().to_int_clamped(1, 8192)
  rows = (height * ratio).round().to_int_clamped(1, 8192)
  if canvas.width != columns { canvas.width = columns }
  if canvas.height != rows { canvas.height = rows }
}

pub view Stage() {
  <div class="stage">
    <canvas
      role="img"
      aria-label="The ice bridge"
      on.mount={await animate(element)}
      on.pointerdown={pointer.press(event)}
      on.pointermove={pointer.move(event)}
      on.pointerup={pointer.release(event)}
      on.pointercancel={pointer.cancel(event)}
    ></canvas>
  </div>
}
