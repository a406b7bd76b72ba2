import test_tabs { BrowserTab, css, open_tab }
import ./player {
  Cards, altar, chosen, drag, grit, open_game, open_played, press_keys, prompt, routes, tally,
  totals, type_word, whereabouts, word,
}
import ./rules/crossing { Move }
import ./rules/puzzle { BridgeName, build }
import ./rules/samples { move }
import ./rules/score { Score }

with test_tabs

test "a hint gives two letters, and then the word, for whoever is chosen" {
  tab = open_game()
  tab.click(css(".wolf"))
  tab.click("Hint")
  expect word(tab) == "WE" and prompt(tab) == "Try a word of 6 letters. Ask again for the rest."
  tab.click("Hint")
  expect word(tab) == "WEASEL" and prompt(tab) == "Everyone can still get across if you walk this."

  // Asking a third time tells the player nothing, so it isn't counted.
  tab.click("Hint")
  expect tally(tab).hints == 2
}

test "a hint is for the same traveler after a reload, until the game changes" {
  tab = open_game()
  press_keys(tab, "3 ?")
  tab.reload()
  tab.press("?")
  expect word(tab) == "WE" and chosen(tab) == "Wolf"
  press_keys(tab, "? enter ctrl+z")
  tab.reload()
  expect chosen(tab) == "Bear"
}

test "a reload chooses whoever the last hint was for, whoever has been chosen since" {
  tab = open_game()
  tab.click(css(".wolf"))
  tab.click("Hint")
  expect word(tab) == "WE"
  tab.press("escape")
  tab.click(css(".hare"))
  tab.reload()
  expect chosen(tab) == "Wolf" and word(tab) == ""

  tab.click(css(".hare"))
  tab.click("Hint")
  expect word(tab) == "VE"
  tab.reload()
  expect chosen(tab) == "Hare"

  // A hint leaves nothing to undo.
  tab.click("Bridges")
  expect tab.is_disabled("Start this bridge over")
}

test "a stranded traveler is pointed out, and a hint says how far to go back" {
  tab = open_game()
  drag(tab, grit)
  drag(tab, altar)
  expect not tab.is_visible("Stranded")

  // This leaves the narrows with 1, 3 and 2, none of which holds the reindeer.
  tab.click(css(".wolf"))
  drag(tab, [2, 8, 13, 18])
  drag(tab, [21, 25, 22])
  drag(tab, [18, 21, 24])
  expect whereabouts(tab).reindeer == "Stranded"
  expect prompt(tab)
    == "No chain of words is left that gets Reindeer across. Undo, call someone back, or take a hint."

  // TAN was the mistake, since the narrows had just enough ice for the rest before it.
  drag(tab, [23, 27, 28])
  tab.double_click("Hint")
  expect prompt(tab)
    == "The hints can’t find a way from here. Going back loses Wolf’s TAN and GET. Take back 2 words"
  tab.click("Take back 2 words")
  expect routes(tab).wolf == "WEST · ALE" and not tab.is_visible("Stranded")

  // It's one change, like a call back.
  tab.reload()
  tab.click("Undo")
  expect routes(tab).wolf == "WEST · ALE · TAN · GET"
  expect tally(tab).hints == 1
}

test "following the hints from a word of one's own gets everyone over" {
  set_time_limit(120s)
  tab = open_game()
  drag(tab, [2, 8, 13, 18])
  for _ in 0..25 {
    if tab.is_visible("Everyone is across!") { break }
    tab.click("Hint")
    tab.click("Hint")
    tab.click("Walk")
  }

  expect tab.is_visible("Everyone is across!") and tab.has_text(css(".bear .words"), "WEST")
  expect tab.name_of(css(".stars li:last-child")) == "No hints: missed"
}

const jaws_12 = build(BridgeName { strait: :jaws, number: 12 }).solution.bridge

// The hint that gave ACE goes on with DEAL. A new search needn't find a way, and here it gives FER.
test "a player who has followed a hint isn't sent back after a reload" {
  tab = open_tab("/?strait=jaws&bridge=12")
  tab.set_frame_rate(1)
  press_keys(tab, "1 p a r enter ? ? enter")
  expect routes(tab).hare == "PAR · ACE"
  tab.reload()
  tab.double_click("Hint")
  expect prompt(tab) == "Everyone can still get across if you walk this." and word(tab) == "DEAL"
}

test "the plan is remembered after a word of the player's own, and its Undo" {
  set_time_limit(120s)
  tab = open_tab("/?strait=jaws&bridge=12")
  tab.set_frame_rate(1)
  press_keys(tab, "1 p a r enter ? ? enter")
  drag(tab, [11, 7, 6], bridge: jaws_12)
  expect routes(tab).hare == "PAR · ACE · FUR"
  if each(false, true) { tab.reload() }
  press_keys(tab, "ctrl+z ? ?")
  expect routes(tab).hare == "PAR · ACE" and word(tab) == "DEAL"
}

test "starting over forgets the plan, and goes on counting the hints" {
  set_time_limit(120s)
  tab = open_tab("/?strait=jaws&bridge=12")
  tab.set_frame_rate(1)
  tab.click(css(".hare"))
  drag(tab, [2, 8, 13], bridge: jaws_12)
  press_keys(tab, "? ? enter")
  expect routes(tab) == Cards { hare: "PAR · ACE" }
  for button in ["Bridges", "Start this bridge over", "Start over"] { tab.click(button) }
  expect totals(tab) == (0, 348) and tally(tab).hints == 2

  tab.click(css(".hare"))
  drag(tab, [2, 8, 13], bridge: jaws_12)
  drag(tab, [8, 12, 16], bridge: jaws_12)
  press_keys(tab, "? ?")
  expect routes(tab) == Cards { hare: "PAR · ACE" } and word(tab) == "FER" and tally(tab).hints == 4
}

// FALL can be spelled on two paths from the hinted FA, and the hints only have a way on from one.
test "a player who types the rest of a hinted word isn't sent back" {
  tab = open_tab("/?strait=jaws&bridge=116")
  tab.set_frame_rate(1)
  tab.press("?")
  expect word(tab) == "FA"
  press_keys(tab, "l l enter ? ?")
  expect routes(tab).bear == "FALL"
  expect prompt(tab) == "Everyone can still get across if you walk this."
}

test "a hint takes back no words where the way on is hard to find" {
  set_time_limit(120s)
  (address, typed) = each(
    ("/?strait=jaws&bridge=17", "toe rust harm rear"),
    ("/?strait=jaws&bridge=25", "compass"),
    ("/?strait=reach&bridge=26", "root"),
  )

  tab = open_tab(address)
  tab.set_frame_rate(1)
  for letters in typed.words() {
    type_word(tab, letters)
    tab.press("enter")
  }

  walked = typed.upper_ascii().replace(" ", " · ")
  expect routes(tab).bear == walked
  tab.press("?")
  expect prompt(tab).starts_with("Try a word") and word(tab).size == 2
  expect chosen(tab) == "Bear"
  while not tab.is_visible("Everyone is across!") {
    tab.press("?")
    tab.press("?")
    expect prompt(tab) == "Everyone can still get across if you walk this."
    tab.press("enter")
  }

  expect tab.has_text(css(".bear .words"), walked)
}

const sound_2 = BridgeName { strait: :sound, number: 2 }

// ESTATE strands the hare, and seven words are walked after it.
fn open_with_hare_stranded() -> BrowserTab {
  moves: List<Move> = [
    move(:bear, [3, 8, 14, 18, 22, 25]),
    move(:bear, [24, 29, 30, 36]),
    move(:bear, [35, 34, 39, 38]),
    move(:reindeer, [2, 7, 13, 17, 21]),
    move(:reindeer, [20, 23, 28, 27, 32, 38]),
    move(:wolf, [1, 7, 13, 17, 16]),
    move(:wolf, [12, 16, 20]),
    move(:wolf, [23, 27, 32]),
    move(:wolf, [33, 34, 40]),
    move(:fox, [0, 5, 6, 12, 16]),
    move(:fox, [17, 21, 23, 28, 33]),
    move(:fox, [27, 32, 38]),
  ]

  tab = open_played(sound_2, moves)
  tab.set_frame_rate(1)
  tab
}

test "a hint calls one traveler back where that loses fewer words, and goes on from there" {
  set_time_limit(120s)
  tab = open_with_hare_stranded()
  expect whereabouts(tab).hare == "Stranded"
  expect tally(tab) is Score { ice_left: 229, ice_at_first: 411, slabs_sunk: 5, .. }
  tab.click("Hint")
  expect prompt(tab)
    == "The hints can’t find a way from here. Going back loses Reindeer’s ESTATE. Call Reindeer back"
  tab.click("Call Reindeer back")
  expect totals(tab) == (11, 253) and tally(tab) is Score { slabs_sunk: 3, hints: 1, .. }
  expect not tab.is_visible("Stranded")

  tab.reload()
  kept = routes(tab)
  while not tab.is_visible("Everyone is across!") {
    tab.press("?")
    tab.press("?")
    expect prompt(tab) == "Everyone can still get across if you walk this."
    tab.press("enter")
  }

  finished = routes(tab)
  expect (finished.fox, finished.wolf, finished.bear) == (kept.fox, kept.wolf, kept.bear)
  expect finished.reindeer.starts_with("PASTA · ")
}

test "a hint's call back is in sight on a phone, and one Undo reverses it" {
  tab = open_with_hare_stranded()
  tab.resize(375, 667)
  (before, undo) = (routes(tab), tab.bounding_box("Undo"))
  tab.tap("Hint")
  button = tab.bounding_box("Call Reindeer back")
  expect button.y + button.height <= undo.y and tab.bounding_box("Undo") == undo
  tab.tap("Call Reindeer back")
  expect routes(tab).reindeer == "PASTA"
  tab.tap("Undo")
  expect routes(tab) == before and totals(tab) == (12, 229)
}

const sound_1225 = BridgeName { strait: :sound, number: 1225 }
const jaws_1274 = BridgeName { strait: :jaws, number: 1274 }

const reindeer_and_bear: List<Move> = [
  move(:reindeer, [4, 9, 14, 13]),
  move(:reindeer, [17, 16, 20, 21, 24, 25, 26]),
  move(:reindeer, [25, 22, 26, 31, 37, 42]),
  move(:bear, [2, 8, 14, 15]),
  move(:bear, [10, 9, 8]),
  move(:bear, [7, 6, 11]),
  move(:bear, [6, 12, 17]),
]

const call_reindeer_back = "The hints can’t find a way from here. "
  + "Going back loses Reindeer’s BREW, PARENTS and TISSUE. Call Reindeer back"

test "a hint offers the same way back after Escape, a press, a reload, and taking it and Undo" {
  set_time_limit(120s)
  tab = open_played(sound_1225, reindeer_and_bear)
  tab.set_frame_rate(1)
  tab.press("?")
  expect totals(tab) == (7, 254) and prompt(tab) == call_reindeer_back
  for interruption in 0..4 {
    match interruption {
      0 => tab.press("escape")
      1 => drag(tab, [0], bridge: build(sound_1225).bridge())
      2 => tab.reload()
      else => for button in ["Call Reindeer back", "Undo"] { tab.click(button) }
    }

    expect prompt(tab) != call_reindeer_back
    tab.press("?")
    expect prompt(tab) == call_reindeer_back
  }
}

test "a way back is offered again once it's undone, even after other hints" {
  set_time_limit(120s)
  tab = open_played(sound_1225, reindeer_and_bear)
  tab.set_frame_rate(1)
  tab.press("?")
  tab.click("Call Reindeer back")
  press_keys(tab, "? ? enter ?")
  expect tally(tab).words == 5 and word(tab).size == 2
  tab.reload()
  press_keys(tab, "ctrl+z ctrl+z ?")
  expect prompt(tab) == call_reindeer_back
}

test "a hint doesn't offer a way back, and then go on from the same words" {
  set_time_limit(120s)
  tab = open_played(jaws_1274, [
    move(:reindeer, [1, 7, 12, 16, 19]),
    move(:reindeer, [25, 31, 36, 39]),
    move(:reindeer, [42, 45, 51, 52, 58]),
    move(:bear, [3, 9, 14, 13, 16, 19]),
    move(:bear, [25, 31, 37]),
    move(:bear, [40, 44, 48, 47, 52, 57]),
    move(:wolf, [0, 6, 11, 15, 18]),
  ])

  tab.set_frame_rate(1)
  tab.press("?")
  first = (word(tab), prompt(tab))
  tab.press("escape")
  tab.press("?")
  expect tally(tab).words == 7 and (word(tab), prompt(tab)) == first
}
