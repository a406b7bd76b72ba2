// The canvas, and the loop that paints it.
import browser
import ./call_back
import ./game
import ./pointer
import ./rules/draft { next_slabs }
import ./rules/party { Traveler }
import ./scene/layout { Layout }
import ./scene/motion { Motion }
import ./scene/picture { Scene }
import ./sound

// A hidden tab gets no frames, so a long gap between two counts as this many seconds.
const longest_frame = 0.25

var motion = Motion.settled(game.crossing)
var spotlight: Traveler? = none
var is_watching = false

pub fn watch_again() {
  @motion = Motion.rewound()
  @is_watching = true
}

pub fn pick_out(traveler: Traveler?) { @spotlight = traveler }

// Watching and picking out a trail are ways to look at one finished crossing. So an ending starts
// with all five trails, whoever was pointed at on the way there.
task stop_looking_back {
  restart on game.crossing

  @spotlight = none
  @is_watching = false
}

fn animate(canvas: HTMLCanvasElement) {
  pen = canvas.get_context("2d") else return
  pointer.forget()
  @motion = Motion.settled(game.crossing)
  var last_frame = await Window.next_frame()
  loop {
    paint(canvas, pen, last_frame / 1000.0)
    now = await Window.next_frame()
    seconds = min((now - last_frame) / 1000.0, longest_frame)
    for landing in @motion.advance(game.crossing, seconds) { sound.play(landing) }
    last_frame = now
  }
}

fn paint(canvas: HTMLCanvasElement, pen: CanvasRenderingContext2D, time: F64) {
  (width, height) = (F64(canvas.client_width), F64(canvas.client_height))
  if width == 0.0 or height == 0.0 { return }
  match_screen(canvas, width, height)
  pen.set_transform(F64(canvas.width) / width, 0, 0, F64(canvas.height) / height, 0, 0)

  // With reduced motion the hops are still heard, but they're only shown if Watch was pressed.
  is_still = Window.matches_media("(prefers-reduced-motion: reduce)")

  // Marks go on whole trails, so the picture doesn't lag while there are any.
  marked = call_back.at_stake
  is_settled = (is_still and not @is_watching) or not marked.is_empty()
  scene = Scene {
    layout: Layout(game.crossing.bridge, width, height),
    crossing: game.crossing,
    draft: game.draft,
    motion: if is_settled { Motion.settled(game.crossing) } else { @motion },
    spotlight: if game.crossing.is_complete() { @spotlight } else { none },
    marked,
    time: if is_still { 0.0 } else { time },
  }

  scene.paint(pen)
}

// Gives the canvas a pixel for each of the screen's. More than two across aren't worth their cost.
fn match_screen(canvas: HTMLCanvasElement, width: F64, height: F64) {
  ratio = min(window.device_pixel_ratio, 2.0)
  columns = (width * ratio).round().to_int_clamped(1, 8192)
  rows = (height * ratio).round().to_int_clamped(1, 8192)
  if canvas.width != columns { canvas.width = columns }
  if canvas.height != rows { canvas.height = rows }
}

pub view Stage() {
  <div class="stage">
    <canvas
      id="bridge"
      tabindex="0"
      role="application"
      aria-describedby="next-letters"
      aria-label="The ice bridge. Type a word, and press Enter to walk it."
      on.mount={await animate(element)}
      on.pointerdown={pointer.press(event)}
      on.pointermove={pointer.move(event)}
      on.pointerup={pointer.release(event)}
      on.pointercancel={pointer.cancel(event)}
    ></canvas>
    <BridgeInWords/>
  </div>
}

// What the canvas shows, for a screen reader.
view BridgeInWords() {
  live bridge = game.crossing.bridge

  fn describe(slabs: [Int]) -> Text {
    slabs.map(slab => "{@bridge.word([slab])} {game.crossing.ice[slab]}").join(", ")
  }

  <div class="sr-only">
    if game.draft is some(draft) {
      <p id="next-letters">"Next letters: {describe(next_slabs(game.crossing, draft))}."</p>
    }
    <ol
      class="columns-of-ice"
      aria-label="Each column’s letters and thicknesses, from the near shore"
    >
      for column in 0..=@bridge.last_column {
        <li>
          {describe(@bridge.all_slabs().filter(it => @bridge.slabs[it].cell.column == column))}
        </li>
      }
    </ol>
  </div>
}
