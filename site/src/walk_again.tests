import test_tabs { BrowserTab, css, wait }
import ./player {
  altar, call_back, chosen, coastals, drag, grit, open_game, open_game_after, open_saved, prompt,
  routes, swipe, totals, type_word,
}
import ./rules/crossing { Move, replay }
import ./rules/puzzle { BridgeName, build }
import ./rules/samples { move }

with test_tabs

// The words that the page names, which it does just while it has the button.
fn offer(tab: BrowserTab) -> Text {
  named = tab.texts(css("#old-route")).join("")
  expect tab.is_visible("Walk again") == (named != "")
  named
}

fn hints(tab: BrowserTab) -> Text { tab.texts(css(".hints dd")).join("") }

fn whereabouts(tab: BrowserTab, name: Str) -> Text {
  tab.texts(css(".{name} .whereabouts")).join("")
}

type Input = mouse | keys | touch

fn press_keys(tab: BrowserTab, keys: Str) {
  for key in keys.words() { tab.press(key) }
}

// Presses a button, or the keys that do the same.
fn use(tab: BrowserTab, input: Input, button: Str, keys: Str) {
  match input {
    :mouse => tab.click(button)
    :keys => press_keys(tab, keys)
    :touch => tab.tap(button)
  }
}

fn call_back_altar(tab: BrowserTab, input: Input) {
  use(tab, input, "Call back", "-")
  use(tab, input, "Bear’s ALTAR", "tab right right right right right enter")
  use(tab, input, "Call Bear back", "tab enter")
}

test "a traveler who was sent ashore walks again in one press, by mouse, keys or touch" {
  set_time_limit(120s)
  tab = open_game_after(11)
  input = each(Input.all)
  if input == :touch { tab.resize(375, 667) }
  call_back_altar(tab, input)
  expect totals(tab) == (8, 253) and offer(tab) == ""
  match input {
    :mouse => drag(tab, altar)
    :keys => press_keys(tab, "a l t a r right enter")  // Typing alone takes the A on slab 33.
    :touch => swipe(tab, altar)
  }

  both = "Hare’s old route: VESSEL and FOLD."
  expect totals(tab).1 == 228 and chosen(tab) == "Hare" and offer(tab) == both
  if input == :touch { swipe(tab, [3]) } else { tab.press("v") }
  expect offer(tab) == ""
  use(tab, input, "Clear", "backspace")
  expect offer(tab) == both

  use(tab, input, "Walk again", "=")
  expect whereabouts(tab, "hare") == "On the ice" and routes(tab)[0] == "VESSEL · FOLD"
  expect totals(tab) == (11, 218) and hints(tab) == "0" and offer(tab) == ""

  // These are the neighbors of the D of FOLD.
  expect tab.texts(css("#next-letters")) == ["Next letters: O 6, L 4, A 5, C 6, M 7, A 4."]
  use(tab, input, "Undo", "ctrl+z")
  expect totals(tab).1 == 222 and offer(tab) == "Hare’s old route: FOLD."
  use(tab, input, "Undo", "ctrl+z")
  expect totals(tab).1 == 228 and offer(tab) == both
}

// Bear and Hare both have an offer waiting, once Bear is chosen.
fn open_with_two_called_back() -> BrowserTab {
  tab = open_game_after(12)
  tab.set_frame_rate(1)
  call_back(tab, "Bear’s GRIT")
  call_back(tab, "Hare’s VESSEL")
  tab
}

test "old routes survive a reload, and a double click walks only one of them" {
  set_time_limit(120s)
  tab = open_with_two_called_back()
  expect totals(tab) == (7, 273) and chosen(tab) == "Hare" and offer(tab) == ""
  tab.reload()
  tab.click(css(".bear"))
  expect offer(tab) == "Bear’s old route: GRIT and ALTAR."
  tab.double_click("Walk again")
  expect whereabouts(tab, "bear") == "Across" and totals(tab) == (9, 228)
  expect whereabouts(tab, "hare") == "Waiting"
  expect offer(tab) == "Hare’s old route: VESSEL, FOLD and ARM."
  wait(1s)
  tab.click("Walk again")
  expect totals(tab) == (12, 215) and tab.count(css(".stars .earned")) == 3
  tab.reload()
  expect totals(tab) == (12, 215)
}

test "the same word on other slabs isn't the start of the old route" {
  set_time_limit(120s)
  tab = open_game_after(12)
  call_back(tab, "Reindeer’s COASTAL")
  expect totals(tab).1 == 271
  drag(tab, coastals[1])
  expect routes(tab)[3] == "COASTAL" and offer(tab) == ""
  tab.click("Undo")
  drag(tab, coastals[0])
  expect totals(tab).1 == 243 and offer(tab) == "Reindeer’s old route: FLAT and CAT."
  tab.click("Walk again")
  expect tab.is_visible("Everyone is across!") and totals(tab).1 == 215
}

test "the old route is from the latest call back, and starting over forgets it" {
  set_time_limit(120s)
  tab = open_game()
  drag(tab, grit)
  drag(tab, altar)
  call_back(tab, "Bear’s ALTAR")
  drag(tab, [21, 25, 28, 33, 39])
  call_back(tab, "Bear’s GRIT")
  drag(tab, grit)
  expect offer(tab) == "Bear’s old route: ALTAR."
  tab.click("Walk again")

  // This column is slabs 32 to 37.
  expect totals(tab).1 == 336
  expect tab.texts(css(".columns-of-ice li"))[7] == "S 7, A 2, A 10, D 7, C 10, T 10"
  for button in ["Bridges", "Start this bridge over", "Start over"] { tab.click(button) }
  drag(tab, grit)
  expect totals(tab) == (1, 361) and offer(tab) == ""
}

test "the words that a hint took back can be walked again, by each traveler in turn" {
  set_time_limit(120s)
  jaws = BridgeName { strait: :jaws, number: 1 }
  moves: List<Move> = [
    move(:wolf, [0, 1, 6, 12, 15, 18]),
    move(:wolf, [22, 28, 34, 35, 40, 44]),
    move(:wolf, [47, 46, 51, 57]),
    move(:reindeer, [2, 7, 13, 14, 17, 19]),
    move(:reindeer, [24, 30, 31]),
  ]

  tab = open_saved(jaws, replay(build(jaws).bridge(), moves), "/?strait=jaws&bridge=1")
  tab.set_frame_rate(1)
  tab.click("Hint")
  tab.click("Take back 5 words")
  expect totals(tab).1 == 331
  for key in ["1", "2", "4", "5", "3"] {
    tab.press(key)
    expect offer(tab) == ""
  }

  press_keys(tab, "l u m b e r enter")
  expect offer(tab) == "Wolf’s old route: SPONGE and ECHO."
  tab.click("Walk again")
  expect whereabouts(tab, "wolf") == "Across" and totals(tab).1 == 283
  expect chosen(tab) == "Bear" and offer(tab) == ""
  tab.click(css(".reindeer"))
  expect offer(tab) == "Reindeer’s old route: KERNEL and OIL."
  tab.click("Walk again")
  expect totals(tab) == (5, 247) and hints(tab) == "1"

  // The same hint comes again, and hides the offer while it's showing.
  tab.click("Undo")
  expect offer(tab) == "Reindeer’s old route: OIL."
  tab.click("Hint")
  expect prompt(tab).starts_with("The hints can’t find a way") and offer(tab) == ""
  tab.press("escape")
  expect offer(tab) == "Reindeer’s old route: OIL."
}
