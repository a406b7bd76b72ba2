import test_tabs { css }
import ./player {
  coastals, has_walked, look_of, off_ice, open_game, press_keys, prompt, routes, tally, tap,
  type_word, word,
}
import ./rules/score { Score }

with test_tabs

test "a word can be typed, corrected, walked and undone" {
  tab = open_game()
  tab.press("3")
  type_word(tab, "weaz")
  expect word(tab) == "WEAZ" and prompt(tab) == "There’s no Z that Wolf can step on next."
  tab.press("backspace")
  tab.press("backspace")
  type_word(tab, "st")
  tab.press("enter")
  tab.press("enter")
  expect routes(tab).wolf == "WEST"
  tab.press("ctrl+z")
  expect tab.is_disabled("Undo") and word(tab) == ""
}

test "Enter refuses what isn't a word, and Escape clears it" {
  tab = open_game()
  type_word(tab, "gr")
  tab.press("enter")
  expect prompt(tab) == "A word needs 3 letters or more."
  type_word(tab, "i")
  tab.press("enter")
  expect prompt(tab) == "GRI isn’t in the word list."
  tab.press("escape")
  tab.press("ctrl+g")
  expect word(tab) == ""
}

test "typing finds a path that fits, and the arrow key tries the others" {
  tab = open_game()
  type_word(tab, "c")
  expect prompt(tab) == "Keep spelling. Press → for another path."
  expect look_of(tab, 1) == :gold and look_of(tab, 4) == :ice
  tab.press("right")
  expect look_of(tab, 1) == :ice and look_of(tab, 4) == :gold

  // Only the upper C has an A beside it.
  type_word(tab, "a")
  expect look_of(tab, 1) == :gold and prompt(tab) == "Keep spelling."
}

test "Enter walks a word however it was spelled, unless a button has been tabbed to" {
  tab = open_game()
  tab.double_click("Hint")
  tab.press("enter")
  tab.click("Undo")
  tab.click(css(".fox"))
  tap(tab, [1, 7, 6])
  tab.press("enter")
  expect routes(tab).fox == "CAR"
  type_word(tab, "at")
  tab.press_in("Clear", "enter")
  expect word(tab) == ""
  type_word(tab, "air")
  expect word(tab) == "AIR"
}

test "Enter walks a typed word after a click on who's to walk it" {
  tab = open_game()
  type_word(tab, "car")
  tab.click(css(".fox"))
  tab.press("enter")
  expect routes(tab).fox == "CAR"
}

test "Enter walks the word after any clicks or taps that leave it showing" {
  set_time_limit(120s)
  tab = open_game()
  type_word(tab, "grit")
  buttons: List<Text> = each(
    [css(".hare")],
    [css(".bear .portrait")],
    ["Hint"],
    ["Sound on"],
    ["Bridges", "Close"],
    ["How to play", "Back to the ice"],
  )

  is_touch = each(false, true)
  for button in buttons {
    if is_touch { tab.tap(button) } else { tab.click(button) }
  }

  tab.press("enter")
  expect tab.texts(css(".words")).join("") == "GRIT"
}

test "a screen reader is told what's on the bridge" {
  tab = open_game()
  type_word(tab, "grit")
  tab.press("enter")
  expect tab.texts(css("#next-letters")) == ["Next letters: I 7, S 10, V 8, S 9, A 14, E 5."]
  expect tab.texts(css(".columns-of-ice li"))[0] == "G 4, C 8, W 9, V 8, C 11"
}

test "the longest of words can be typed, and the arrow key goes round all of its paths" {
  tab = open_game()

  // Typing takes the S that's further over, which is slab 19.
  (presses, path) = each((0, coastals[1]), (1, coastals[0]), (2, coastals[1]))
  type_word(tab, "coastals")
  for _ in 0..presses { tab.press("right") }
  expect word(tab) == "COASTALS" and prompt(tab) == "A word has 7 letters at most."
  tab.press("backspace")
  tab.press("enter")
  expect has_walked(tab, path)
}

test "every letter's key spells" {
  set_time_limit(120s)
  tab = open_game()
  for letter in "ABCDEFGHIJKLMNOPQRSTUVWXYZ".chars {
    tab.press("escape")
    type_word(tab, "{letter}".lower_ascii())
    expect word(tab) == "{letter}"
    if letter is 'C' | 'G' | 'V' | 'W' {
      expect off_ice(tab) == ""
    } else {
      expect prompt(tab) == "There’s no {letter} that Bear can step on next."
    }
  }
}

test "a word that runs off the ice isn't walked until those letters are rubbed out" {
  tab = open_game()
  type_word(tab, "gritty")
  tab.press("enter")
  expect word(tab) == "GRITTY"
    and off_ice(tab) == "TY"
    and tally(tab) is Score { ice_left: 381, ice_at_first: 381, .. }
  press_keys(tab, "backspace backspace enter")
  expect routes(tab).bear == "GRIT" and tally(tab) is Score { ice_left: 361, ice_at_first: 381, .. }
}

test "the letters after a slip are off the ice too, and so is an eighth" {
  tab = open_game()
  type_word(tab, "grzit")
  tab.press("enter")
  expect word(tab) == "GRZIT" and off_ice(tab) == "ZIT" and tab.is_disabled("Walk")
  expect prompt(tab) == "There’s no Z that Bear can step on next."
  tab.press("escape")
  type_word(tab, "coastals")
  tab.press("enter")
  expect word(tab) == "COASTALS" and off_ice(tab) == "S" and tab.is_disabled("Walk")
  expect prompt(tab) == "A word has 7 letters at most."
    and tally(tab) is Score { ice_left: 381, ice_at_first: 381, .. }
  press_keys(tab, "backspace enter")
  expect routes(tab).bear == "COASTAL"
    and tally(tab) is Score { ice_left: 346, ice_at_first: 381, .. }
}

test "a letter that no bridge has stays in the word, and other signs aren't letters" {
  tab = open_game()
  type_word(tab, "grit")
  (key, shown) = each(("é", "GRITÉ"), ("ж", "GRITЖ"), ("§", "GRIT"), ("F2", "GRIT"))
  tab.press(key)
  expect word(tab) == shown
}

test "typing stops at ten letters, which fit in a window of any size" {
  tab = open_game()
  type_word(tab, "wwwwwwwwwmw")
  expect word(tab) == "WWWWWWWWWM" and off_ice(tab) == "WWWWWWWWM"
  for (width, height) in [(320, 568), (673, 900), (961, 700)] {
    tab.resize(width, height)
    (row, last) = (tab.bounding_box(css(".word")), tab.bounding_box(css(".word :last-child")))
    expect last.x + last.width <= row.x + row.width + 0.5
    expect not tab.overflows_horizontally(css("html"))
  }
}

test "Clear drops a word that's all off the ice" {
  tab = open_game()
  type_word(tab, "zoo")
  tab.click("Clear")
  expect word(tab) == ""
}

test "a tap on the last slab drops the letters after it, and it takes another to walk the rest" {
  tab = open_game()
  type_word(tab, "gritty")
  tap(tab, [18])
  expect word(tab) == "GRIT" and tally(tab) is Score { ice_left: 381, ice_at_first: 381, .. }
  tap(tab, [18])
  expect routes(tab).bear == "GRIT"

  // What's left of this isn't a word, so the tap rubs out its last letter as usual.
  type_word(tab, "altz")
  tap(tab, [28])
  expect word(tab) == "AL"
}
