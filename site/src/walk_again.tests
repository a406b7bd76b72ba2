import test_tabs { BrowserTab, css, wait }
import ./player {
  Cards, Input, altar, call_back, chosen, coastals, drag, grit, open_game, open_game_after,
  open_played, pick_altar, press_keys, prompt, routes, swipe, tally, totals, use, whereabouts,
}
import ./rules/crossing { Move }
import ./rules/puzzle { BridgeName }
import ./rules/samples { move }

with test_tabs

// The words that the page names, which it does just while it has the button.
fn old_route(tab: BrowserTab) -> Text {
  named = tab.texts(css("#old-route")).join("")
  expect tab.is_visible("Walk again") == (named != "")
  named
}

test "a traveler who was sent ashore walks again in one press, by mouse, keys or touch" {
  set_time_limit(120s)
  tab = open_game_after(11)
  input = each(Input.all)
  if input == :touch { tab.resize(375, 667) }
  pick_altar(tab, input)
  use(tab, input, "Call Bear back", "tab enter")
  expect totals(tab) == (8, 253) and old_route(tab) == ""
  match input {
    :mouse => drag(tab, altar)
    :keys => press_keys(tab, "a l t a r right enter")  // Typing alone takes the A on slab 33.
    :touch => swipe(tab, altar)
  }

  both = "Hare’s old route: VESSEL and FOLD."
  expect tally(tab).ice_left == 228 and chosen(tab) == "Hare" and old_route(tab) == both
  if input == :touch { swipe(tab, [3]) } else { tab.press("v") }
  expect old_route(tab) == ""
  use(tab, input, "Clear", "backspace")
  expect old_route(tab) == both

  use(tab, input, "Walk again", "=")
  expect whereabouts(tab).hare == "On the ice" and routes(tab).hare == "VESSEL · FOLD"
  expect totals(tab) == (11, 218) and tally(tab).hints == 0 and old_route(tab) == ""

  // These are the neighbors of the D of FOLD.
  expect tab.texts(css("#next-letters")) == ["Next letters: O 6, L 4, A 5, C 6, M 7, A 4."]
  use(tab, input, "Undo", "ctrl+z")
  expect tally(tab).ice_left == 222 and old_route(tab) == "Hare’s old route: FOLD."
  use(tab, input, "Undo", "ctrl+z")
  expect tally(tab).ice_left == 228 and old_route(tab) == both
}

// Bear and Hare both have an old route waiting, once Bear is chosen.
fn open_with_two_called_back() -> BrowserTab {
  tab = open_game_after(12)
  tab.set_frame_rate(1)
  call_back(tab, "Bear’s GRIT")
  call_back(tab, "Hare’s VESSEL")
  tab
}

test "old routes survive a reload, and a double click walks only one of them" {
  set_time_limit(120s)
  tab = open_with_two_called_back()
  expect totals(tab) == (7, 273) and chosen(tab) == "Hare" and old_route(tab) == ""
  tab.reload()
  tab.click(css(".bear"))
  expect old_route(tab) == "Bear’s old route: GRIT and ALTAR."
  tab.double_click("Walk again")
  expect whereabouts(tab).bear == "Across" and totals(tab) == (9, 228)
  expect whereabouts(tab).hare == "Waiting"
  expect old_route(tab) == "Hare’s old route: VESSEL, FOLD and ARM."
  wait(1s)
  tab.click("Walk again")
  expect totals(tab) == (12, 215) and tab.count(css(".stars .earned")) == 3
  tab.reload()
  expect totals(tab) == (12, 215)
}

test "the same word on other slabs isn't the start of the old route" {
  set_time_limit(120s)
  tab = open_game_after(12)
  call_back(tab, "Reindeer’s COASTAL")
  expect tally(tab).ice_left == 271
  drag(tab, coastals[1])
  expect routes(tab).reindeer == "COASTAL" and old_route(tab) == ""
  tab.click("Undo")
  drag(tab, coastals[0])
  expect tally(tab).ice_left == 243 and old_route(tab) == "Reindeer’s old route: FLAT and CAT."
  tab.click("Walk again")
  expect tab.is_visible("Everyone is across!") and tally(tab).ice_left == 215
}

test "the old route is from the latest call back, and starting over forgets it" {
  set_time_limit(120s)
  tab = open_game()
  drag(tab, grit)
  drag(tab, altar)
  call_back(tab, "Bear’s ALTAR")
  drag(tab, [21, 25, 28, 33, 39])
  call_back(tab, "Bear’s GRIT")
  drag(tab, grit)
  expect old_route(tab) == "Bear’s old route: ALTAR."
  tab.click("Walk again")

  // This column is slabs 32 to 37.
  expect tally(tab).ice_left == 336
  expect tab.texts(css(".columns-of-ice li"))[7] == "S 7, A 2, A 10, D 7, C 10, T 10"
  for button in ["Bridges", "Start this bridge over", "Start over"] { tab.click(button) }
  drag(tab, grit)
  expect totals(tab) == (1, 361) and old_route(tab) == ""
}

const jaws_1 = BridgeName { strait: :jaws, number: 1 }

test "the words that a hint took back can be walked again, by each traveler in turn" {
  set_time_limit(120s)
  moves: List<Move> = [
    move(:wolf, [0, 1, 6, 12, 15, 18]),
    move(:wolf, [22, 28, 34, 35, 40, 44]),
    move(:wolf, [47, 46, 51, 57]),
    move(:reindeer, [2, 7, 13, 14, 17, 19]),
    move(:reindeer, [24, 30, 31]),
  ]

  tab = open_played(jaws_1, moves)
  tab.set_frame_rate(1)
  tab.click("Hint")
  tab.click("Take back 5 words")
  expect tally(tab).ice_left == 331
  for key in ["1", "2", "4", "5", "3"] {
    tab.press(key)
    expect old_route(tab) == ""
  }

  press_keys(tab, "l u m b e r enter")
  expect old_route(tab) == "Wolf’s old route: SPONGE and ECHO."
  tab.click("Walk again")
  expect whereabouts(tab).wolf == "Across" and tally(tab).ice_left == 283
  expect chosen(tab) == "Bear" and old_route(tab) == ""
  tab.click(css(".reindeer"))
  expect old_route(tab) == "Reindeer’s old route: KERNEL and OIL."
  tab.click("Walk again")
  expect totals(tab) == (5, 247) and tally(tab).hints == 1

  // The same hint comes again, and hides Walk again while it's showing.
  tab.click("Undo")
  expect old_route(tab) == "Reindeer’s old route: OIL."
  tab.click("Hint")
  expect prompt(tab).starts_with("The hints can’t find a way") and old_route(tab) == ""
  tab.press("escape")
  expect old_route(tab) == "Reindeer’s old route: OIL."
}

test "the page names, and walks, only the words before one that's spent or on thin ice" {
  set_time_limit(120s)

  // In the last of these, ALTAR has been spent and its ice is too thin as well.
  (wolfs_paths, reason, ice) = each<(List<List<Int>>, Text, Int)>(
    ([[2, 8, 13, 18], altar], "which has been spent", 334),
    ([[2, 8, 13, 18], [21, 24, 28], [33, 39, 38]], "whose ice is too thin", 331),
    ([[2, 8, 13, 18], [21, 25, 28, 33, 39]], "which has been spent", 334),
  )

  tab = open_game()
  tab.set_frame_rate(1)
  drag(tab, grit)
  drag(tab, [21, 25, 28, 33, 39])
  call_back(tab, "Bear’s GRIT")
  tab.click(css(".wolf"))
  for path in wolfs_paths { drag(tab, path) }
  wolfs = routes(tab).wolf
  expect old_route(tab) == "Bear’s old route: GRIT. It stops before ALTAR, {reason}."
  tab.click("Walk again")
  expect routes(tab) == Cards { wolf: wolfs, bear: "GRIT" } and old_route(tab) == ""
  expect whereabouts(tab).bear == "On the ice" and tally(tab).ice_left == ice
}

test "a double tap, or a key that's held down, walks one route and presses nothing else" {
  set_time_limit(120s)
  tab = open_with_two_called_back()
  tab.resize(375, 667)
  tab.press("5")
  input = each(Input.all)

  // Under the second press there's first the hare's Walk again, and then the ending.
  for expected in [(9, 228), (12, 215)] {
    wait(1s)
    if input == :keys {
      tab.key_down("=")
      tab.key_repeat("=")
      tab.key_up("=")
    } else if input == :mouse {
      tab.double_click("Walk again")
    } else {
      box = tab.bounding_box("Walk again")
      for _ in 0..2 {
        corner = tab.bounding_box(css("html"))
        tab.finger_down(css("html"), box.x - corner.x + 20.0, box.y - corner.y + 20.0)
        tab.finger_up()
        wait(150ms)
      }
    }

    expect totals(tab) == expected and tab.count(css("dialog")) == 0
  }

  expect tab.count(css(".stars .earned")) == 3
}

test "the button can be tabbed to, and another tab sees what it walked" {
  set_time_limit(120s)
  (first, second) = (open_with_two_called_back(), open_game())
  second.press("5")
  expect old_route(second) == "Bear’s old route: GRIT and ALTAR."
  press_keys(first, "5 tab tab tab tab tab tab")  // The five cards come first.
  expect first.is_focused("Walk again")
  press_keys(first, "enter enter")
  expect totals(first) == (9, 228) and totals(second) == (9, 228)
  expect old_route(second) == "Hare’s old route: VESSEL, FOLD and ARM."
  press_keys(first, "v e s s e l enter")
  expect old_route(second) == "Hare’s old route: FOLD and ARM."
}

// The hare wanders about The Jaws, for longer than the word bar has room to name.
const long_way: List<List<Int>> = [
  [4, 5, 10, 9], [8, 13, 12], [16, 15, 11], [6, 7, 13, 17], [19, 17, 20], [24, 20, 25],
  [26, 32, 37], [31, 30, 25], [24, 19, 17], [14, 8, 9], [3, 8, 13, 7], [13, 8, 7], [13, 7, 6],
  [12, 13, 8], [13, 17, 20, 21], [20, 17, 14], [17, 19, 23], [29, 23, 28], [33, 38, 39],
  [40, 36, 35], [30, 35, 39], [38, 39, 43], [42, 38, 33], [28, 34, 39, 40], [39, 38, 33],
  [28, 34, 33], [34, 28, 33], [38, 42, 46], [47, 46, 50], [56, 55, 49], [45, 50, 56, 51],
]

test "a long route is all named, and moves neither the slabs nor the buttons" {
  set_time_limit(120s)
  tab = open_played(jaws_1, long_way.map(path => move(:hare, path)))
  tab.set_frame_rate(1)
  (width, height) = each((375, 667), (961, 700))
  tab.resize(width, height)
  walked = routes(tab).hare
  call_back(tab, "Hare’s ORB")
  (canvas, undo) = (tab.bounding_box(css("canvas")), tab.bounding_box("Undo"))
  press_keys(tab, "o r b enter")
  expect old_route(tab).starts_with("Hare’s old route: TEN, MERE, ")
  expect old_route(tab).ends_with(" SEA and MUSH.") and old_route(tab).words().list().size == 33
  expect tab.bounding_box(css("canvas")) == canvas and tab.bounding_box("Undo") == undo

  // The button keeps off the picture, where a second press would start a word.
  button = tab.bounding_box("Walk again")
  expect button.height >= 44.0 and not button.overlaps(canvas) and not button.overlaps(undo)
  expect tab.bounding_box(css(".prompt")).y >= canvas.y + canvas.height - 20.0
  tab.click("Walk again")
  expect routes(tab).hare == walked
}
