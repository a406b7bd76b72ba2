import test_tabs { css }
import ./player {
  altar, bridge_name, drag, grit, open_game, open_game_after, tally, type_word, word,
}
import ./rules/score { Score }

with test_tabs

test "another bridge starts clean, has its own address, and Back returns" {
  tab = open_game()
  drag(tab, grit)
  type_word(tab, "al")
  tab.click("Bridges")
  tab.click("Today’s The Jaws")
  expect bridge_name(tab) == "The Jaws, bridge 60" and tab.address() == "/?strait=jaws&bridge=60"
  expect word(tab) == "" and tab.is_disabled("Undo") and tab.count(css(".columns-of-ice li")) == 13
  tab.click("Bridges")
  tab.click("Random Gray Reach")
  expect bridge_name(tab).starts_with("Gray Reach") and tab.count(css(".columns-of-ice li")) == 11
  tab.back()
  tab.back()
  expect bridge_name(tab) == "Still Sound, bridge 1"
}

test "a bridge can be started over, and keys don't spell behind the dialog" {
  tab = open_game()
  drag(tab, grit)
  tab.click("Bridges")
  tab.press("a")
  expect word(tab) == ""
  tab.click("Start this bridge over")
  tab.click("Start over")
  expect tally(tab) is Score { words: 0, par: 12, ice_left: 381, ice_at_first: 381, .. }
}

test "starting over asks first, and says how many words will be lost" {
  tab = open_game_after(12)
  tab.click("Bridges")
  tab.double_click("Start this bridge over")
  expect tab.is_visible("12 words will be lost.")
  tab.click("Cancel")
  tab.reload()
  expect tab.is_visible("Everyone is across!")
  tab.click("Bridges")
  tab.click("Start this bridge over")
  tab.click("Start over")
  expect tab.texts(css(".words")).join("") == ""
    and tally(tab) is Score { ice_left: 381, ice_at_first: 381, .. }
  expect tab.count(css("dialog")) == 0
}

// A double click's second press may land on any part of the question, by the window's size.
test "no double press agrees to start over, and declining changes nothing" {
  set_time_limit(120s)
  tab = open_game_after(1)
  tab.set_frame_rate(1)
  (width, height) = each((320, 568), (375, 667), (700, 360), (1280, 800))
  tab.resize(width, height)
  type_word(tab, "az")
  saved = tab.stored(:local, "melting-crossing")
  tab.click("Bridges")
  tab.double_click("Start this bridge over")
  expect tab.is_visible("1 word will be lost.")
  tab.press("escape")
  expect not tab.is_visible("1 word will be lost.")

  // The second Enter is heard by Cancel.
  tab.press_in("Start this bridge over", "enter")
  tab.press("enter")
  tab.click("Close")
  expect tab.stored(:local, "melting-crossing") == saved and word(tab) == "AZ"
}

test "the question goes if another tab changes the game, since its count would be wrong" {
  (first, second) = (open_game(), open_game())
  drag(first, grit)
  first.click("Bridges")
  first.click("Start this bridge over")
  expect first.is_visible("Start over")
  drag(second, altar)
  expect not first.is_visible("Start over")
    and tally(first) is Score { ice_left: 336, ice_at_first: 381, .. }
}
