import test_tabs { BoundingBox, BrowserTab, css, wait }
import ./player {
  Cards, Input, agree, all_across, altar, call_back, center_of, chosen, drag, grit, layout_of,
  open_game, open_game_after, pick, pick_altar, press_keys, question, routes, swipe, tally, totals,
  type_word, use, whereabouts, word,
}

with test_tabs

test "one word of a finished game can be called back and walked again, by mouse, keys or touch" {
  set_time_limit(120s)
  tab = open_game_after(12)
  input = each(Input.all)
  if input == :touch { tab.resize(375, 667) }
  (ending, saved) = (tab.screen(), tab.stored(:local, "melting-crossing"))
  pick_altar(tab, input)
  expect question(tab) == "You’ll lose Bear’s ALTAR."
  if input == :touch { tab.tap("Cancel") } else { tab.press("escape") }
  expect tab.screen() == ending and tab.stored(:local, "melting-crossing") == saved

  pick_altar(tab, input)
  use(tab, input, "Call Bear back", "tab enter")
  expect whereabouts(tab) == Cards { ..all_across, bear: "On the ice" }
  expect routes(tab).bear == "GRIT" and totals(tab) == (11, 240)
  match input {
    :mouse => drag(tab, altar)
    :keys => press_keys(tab, "a l t a r enter")
    :touch => swipe(tab, altar)
  }

  expect totals(tab) == (12, 215) and tab.count(css(".stars .earned")) == 3
  tab.click("Call back")
  expect tab.texts(css(".walked strong")) == ["Reindeer", "Fox", "Wolf", "Hare", "Bear"]
}

test "Undo goes back through words and call backs in turn, after a reload too" {
  set_time_limit(120s)
  tab = open_game_after(12)
  finished = tab.screen()
  call_back(tab, "Bear’s GRIT")
  expect whereabouts(tab).bear == "Waiting" and chosen(tab) == "Bear" and totals(tab) == (10, 260)
  pick(tab, "Hare’s VESSEL")
  expect question(tab) == "You’ll lose Hare’s VESSEL, FOLD and ARM."
  agree(tab)
  expect whereabouts(tab).hare == "Waiting" and chosen(tab) == "Hare" and totals(tab) == (7, 273)
  drag(tab, grit)
  expect routes(tab).hare == "GRIT" and totals(tab) == (8, 269)

  tab.reload()
  for ice in [273, 260, 215] {
    tab.click("Undo")
    expect tally(tab).ice_left == ice
  }

  expect tab.screen() == finished
  tab.click("Undo")
  expect totals(tab) == (11, 218) and routes(tab).hare == "VESSEL · FOLD"
}

test "whoever is on the ice keeps the turn, unless someone is called back onto it" {
  tab = open_game_after(8)
  call_back(tab, "Bear’s GRIT")
  expect whereabouts(tab)
    == Cards { ..all_across, hare: "Waiting", wolf: "On the ice", bear: "Waiting" }
  expect routes(tab).wolf == "WEASEL" and chosen(tab) == "Wolf" and totals(tab) == (6, 285)
  tab.click("Undo")
  pick(tab, "Bear’s ALTAR")
  expect question(tab)
    == "You’ll lose Bear’s ALTAR and Wolf’s WEASEL. They cross one at a time, so Wolf returns to the near shore."
  agree(tab)
  expect whereabouts(tab)
    == Cards { ..all_across, hare: "Waiting", wolf: "Waiting", bear: "On the ice" }
  expect routes(tab).bear == "GRIT" and chosen(tab) == "Bear" and totals(tab) == (6, 283)
  tab.click("Undo")
  expect whereabouts(tab).wolf == "On the ice" and chosen(tab) == "Wolf" and totals(tab) == (8, 240)
}

test "a call back that left no words can be undone, until the bridge is started over" {
  set_time_limit(120s)
  tab = open_game()
  expect tab.is_disabled("Call back")
  drag(tab, grit)
  drag(tab, altar)
  call_back(tab, "Bear’s GRIT")
  expect totals(tab) == (0, 381)
  tab.click("Hint")
  tab.reload()
  tab.click("Undo")
  expect routes(tab).bear == "GRIT · ALTAR" and whereabouts(tab).bear == "Across"
  expect totals(tab) == (2, 336) and tally(tab).hints == 1

  (picked, warning) = each(
    ("Bear’s ALTAR", "1 word will be lost."),
    ("Bear’s GRIT", "The words that were called back will be lost."),
  )

  call_back(tab, picked)
  for button in ["Bridges", "Start this bridge over"] { tab.click(button) }
  expect question(tab) == warning
  tab.click("Start over")
  expect tab.is_disabled("Undo")
  tab.reload()
  expect tab.is_disabled("Undo")
}

test "the last 20 call backs can be undone, and past those Undo takes back words" {
  set_time_limit(180s)
  tab = open_game()
  tab.set_frame_rate(1)
  drag(tab, grit)
  drag(tab, altar)
  for _ in 0..21 {
    call_back(tab, "Bear’s ALTAR")
    drag(tab, altar)
  }

  tab.reload()
  for press in 1..=42 {
    tab.press("ctrl+z")
    expect tally(tab).ice_left
      == (if press == 42 { 381 } else if press % 2 == 1 { 361 } else { 336 })
  }

  expect tab.is_disabled("Undo")
}

test "declining keeps the word that's being spelled, and agreeing clears it" {
  tab = open_game_after(8)
  type_word(tab, "nest")
  tab.press("-")
  tab.press("escape")
  pick(tab, "Fox’s GEAR")
  tab.click("Cancel")
  tab.press("enter")
  expect routes(tab).wolf == "WEASEL · NEST"
  type_word(tab, "vez")
  call_back(tab, "Fox’s CARAVAN")
  expect word(tab) == "" and tally(tab).hints == 0
}

test "the question goes if another tab changes the game, and either tab can undo a call back" {
  set_time_limit(120s)
  (first, second) = (open_game(), open_game())
  drag(first, grit)
  pick(first, "Bear’s GRIT")
  expect question(first) == "You’ll lose Bear’s GRIT."
  drag(second, altar)
  expect question(first) == "" and totals(first) == (2, 336)
  call_back(first, "Bear’s GRIT")
  expect totals(second) == (0, 381)
  second.click("Undo")
  expect totals(first) == (2, 336) and totals(second) == (2, 336)
}

// Presses twice on the part of a button where `next` will then be.
fn press_twice(tab: BrowserTab, button: Str, next: BoundingBox, is_touch: Bool) {
  wait(1s)
  box = tab.bounding_box(button)
  expect box.overlaps(next)
  (x, y) = (max(box.x, next.x) + 6.0, max(box.y, next.y) + 6.0)
  if not is_touch {
    tab.point_at(button, x - box.x, y - box.y)
    return tab.double_click(button)
  }

  for _ in 0..2 {
    top = css(if tab.count(css("dialog")) > 0 { "dialog" } else { "html" })
    corner = tab.bounding_box(top)
    tab.finger_down(top, x - corner.x, y - corner.y)
    tab.finger_up()
    wait(150ms)
  }
}

test "a double click or tap isn't a yes, and doesn't press what's under the question" {
  set_time_limit(120s)
  tab = open_game_after(11)
  tab.set_frame_rate(1)
  tab.resize(375, 480)
  is_touch = each(false, true)
  type_word(tab, "arm")
  (hint, walk) = (tab.bounding_box("Hint"), tab.bounding_box("Walk"))
  pick(tab, "Hare’s FOLD")
  yes = tab.bounding_box("Call Hare back")
  press_twice(tab, "Cancel", hint, is_touch)
  tab.click("Call back")
  press_twice(tab, "Hare’s FOLD", yes, is_touch)
  expect question(tab) == "You’ll lose Hare’s FOLD." and totals(tab) == (11, 218)
  press_twice(tab, "Call Hare back", walk, is_touch)
  expect totals(tab) == (10, 222) and tally(tab).hints == 0
}

test "the buttons fit a phone, and the question leaves the whole bridge in sight" {
  tab = open_game_after(each(8, 12))
  tab.set_frame_rate(1)
  for (width, height) in [(320, 568), (375, 667)] {
    tab.resize(width, height)
    expect not tab.overflows_horizontally(css("html"))
    expect tab.bounding_boxes(css(".dock button"))
      .all(box => box.width >= 44.0 and box.y + box.height <= F64(height))
  }

  tab.scroll_by(css("h1"), 0.0, 300.0)
  pick(tab, "Bear’s ALTAR")
  canvas = tab.bounding_box(css("canvas"))
  last_row = canvas.y + center_of(tab, 40).y + layout_of(tab).radius
  expect canvas.y >= 0.0 and last_row <= tab.bounding_box(css("dialog")).y
}
