// Spelling with a mouse or a finger, by dragging through the slabs or by tapping them in turn.
import ./game
import ./rules/crossing { Move }
import ./rules/play { Gesture }
import ./scene/layout { Layout }
import ./scene/point { Point }
import ./scene/shores { traveler_at }

// A drag has to come this near a slab's middle, in radii, so that it can cut a corner.
const drag_reach = 0.68
const press_reach = 1.0

// The one pointer that's spelling, and the word as it left it. Any other finger is ignored until it
// lifts, and it does no more itself if a key, a button or another tab changes that word.
data Hold { id: Int, gesture: Gesture, draft: Move? }

var hold: Hold? = none

fn layout_for(event: PointerEvent) -> Layout {
  Layout(game.crossing.bridge, event.width, event.height)
}

fn place_of(event: PointerEvent) -> Point { Point { x: event.x, y: event.y } }

fn slab_under(event: PointerEvent, reach: F64) -> Int? {
  layout_for(event).slab_at(game.crossing.bridge, place_of(event), reach)
}

pub fn press(event: PointerEvent) {
  if event.button != 0 or (@hold is some(hold) and hold.id != event.id) { return }
  @hold = none
  slab = slab_under(event, press_reach) else {
    traveler = traveler_at(layout_for(event), place_of(event)) else return
    if game.crossing.is_waiting(traveler) { game.choose(traveler) }
    return
  }

  (is_last, was_ready) = (game.draft?.path.last() == slab, game.is_ready)
  if not game.press(slab) { return }

  // A tap that drops letters that were off the ice mustn't also walk what's left, which isn't the
  // word that was typed.
  gesture: Gesture = if is_last and game.is_ready == was_ready { :second_tap } else { :tap }
  @hold = Hold { id: event.id, gesture, draft: game.draft }
}

pub fn move(event: PointerEvent) {
  held = @hold else return
  if held.id != event.id or held.draft != game.draft { return }
  slab = slab_under(event, drag_reach) else return
  gesture = game.drag_to(slab, held.gesture)
  @hold = Hold { id: event.id, gesture, draft: game.draft }
}

// A second tap on a word's last letter walks it, or else rubs that out.
pub fn release(event: PointerEvent) {
  if @hold?.id != event.id { return }
  held = @hold.take() else return
  if held.draft != game.draft { return }
  match held.gesture {
    :tap | :stopped => {}
    :second_tap | :drag if game.is_ready => game.walk()
    :second_tap => game.rub_out()
    :drag => {}
  }
}

// A finger that was on a canvas when it was replaced may never be heard to lift.
pub fn forget() { @hold = none }

// A touch that's interrupted leaves its letters where they are, and walks nothing.
pub fn cancel(event: PointerEvent) {
  if @hold?.id == event.id { @hold = none }
}
