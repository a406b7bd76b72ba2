import test_tabs { BrowserTab, css, open_tab, wait }
import ./player { altar, drag, grit, look_of, open_game, type_word, word }

with test_tabs

fn words(tab: BrowserTab) -> Text { tab.texts(css(".words")).join("") }

test "words and hints outlast a reload, and so does an Undo" {
  tab = open_game()
  drag(tab, grit)
  drag(tab, altar)
  tab.click("Hint")
  tab.reload()
  expect words(tab) == "GRIT · ALTAR" and tab.texts(css(".hints dd")) == ["1"]
  tab.click("Undo")
  tab.reload()
  expect words(tab) == "GRIT"
}

test "each bridge has its own game, and the bare address returns to one that's half done" {
  tab = open_game()
  drag(tab, grit)
  tab.click("Bridges")
  tab.click("Today’s Gray Reach")
  expect words(tab) == ""
  tab.back()
  expect words(tab) == "GRIT"
  tab.visit("/")
  expect words(tab) == "GRIT"
}

test "two tabs on one bridge play the same game" {
  first = open_game()
  second = open_game()
  type_word(second, "we")
  drag(first, grit)
  expect words(second) == "GRIT" and word(second) == ""
  drag(second, altar)
  expect words(first) == "GRIT · ALTAR"
}

test "a save is only followed as far as it keeps the rules" {
  tab = open_game()
  drag(tab, grit)
  drag(tab, altar)
  saved = tab.stored(:local, "melting-crossing") else panic("the game was saved")
  tab.store(:local, "melting-crossing", saved.replace("34,39", "34,999"))
  expect words(tab) == "GRIT"
  tab.store(:local, "melting-crossing", "not a save")
  tab.reload()
  expect words(tab) == ""
}

test "the game goes on when nothing can be saved" {
  tab = open_game()
  drag(tab, grit)
  tab.set_storage_full(true)
  drag(tab, altar)
  expect words(tab) == "GRIT · ALTAR"
}

test "the picker ticks a bridge of today's once it's been crossed" {
  set_time_limit(120s)
  tab = open_tab("/")
  tab.set_frame_rate(1)
  while not tab.is_visible("Next bridge") {
    for key in ["?", "?", "enter"] { tab.press(key) }
  }

  tab.click("Next bridge")
  expect tab.texts(css(".picker li button:first-child")) == ["Today’s ✓", "Today’s", "Today’s"]
}

test "a bridge that's returned to has its own hints, and its ice as it was left" {
  tab = open_game()
  drag(tab, [4, 9, 10])
  tab.click("Hint")
  tab.click("Bridges")
  tab.click("Today’s Gray Reach")
  expect tab.texts(css(".hints dd")) == ["0"]
  wait(1s)
  tab.back()
  expect tab.texts(css(".hints dd")) == ["1"] and look_of(tab, 10) == :water
}
