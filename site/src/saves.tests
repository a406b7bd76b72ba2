import test_tabs { BrowserTab, css, open_tab, wait }
import ./player { altar, drag, grit, ice_left, look_of, open_game, prompt, type_word, word }

with test_tabs

fn words(tab: BrowserTab) -> Text { tab.texts(css(".words")).join("") }

test "words and hints outlast a reload, and so does an Undo" {
  tab = open_game()
  drag(tab, grit)
  drag(tab, altar)
  tab.click("Hint")
  tab.reload()
  expect words(tab) == "GRIT · ALTAR" and tab.texts(css(".hints dd")) == ["1"]
  tab.click("Undo")
  tab.reload()
  expect words(tab) == "GRIT"
}

test "each bridge has its own game, and the bare address returns to one that's half done" {
  tab = open_game()
  drag(tab, grit)
  tab.click("Bridges")
  tab.click("Today’s Gray Reach")
  expect words(tab) == ""
  tab.back()
  expect words(tab) == "GRIT"
  tab.visit("/")
  expect words(tab) == "GRIT"
}

test "two tabs on one bridge play the same game" {
  first = open_game()
  second = open_game()
  type_word(second, "we")
  drag(first, grit)
  expect words(second) == "GRIT" and word(second) == ""
  drag(second, altar)
  expect words(first) == "GRIT · ALTAR"
}

test "a save is only followed as far as it keeps the rules" {
  tab = open_game()
  drag(tab, grit)
  drag(tab, altar)
  saved = tab.stored(:local, "melting-crossing") else panic("the game was saved")
  tab.store(:local, "melting-crossing", saved.replace("34,39", "34,999"))
  expect words(tab) == "GRIT"
  tab.store(:local, "melting-crossing", "not a save")
  tab.reload()
  expect words(tab) == ""
}

test "hints still work in a save whose count of them is as high as it can go" {
  tab = open_game()
  drag(tab, grit)
  saved = tab.stored(:local, "melting-crossing") else panic("the game was saved")
  tab.store(:local, "melting-crossing", saved.replace(`"hints":0`, `"hints":4294967295`))
  tab.click("Hint")
  expect word(tab) == "AL" and tab.texts(css(".hints dd")) == ["4294967295"]
}

test "the game goes on when nothing can be saved" {
  tab = open_game()
  drag(tab, grit)
  tab.set_storage_full(true)
  drag(tab, altar)
  expect words(tab) == "GRIT · ALTAR"
}

test "the picker ticks a bridge of today's once it's been crossed" {
  set_time_limit(120s)
  tab = open_tab("/")
  tab.set_frame_rate(1)
  while not tab.is_visible("Next bridge") {
    for key in ["?", "?", "enter"] { tab.press(key) }
  }

  tab.click("Next bridge")
  expect tab.texts(css(".picker li button:first-child")) == ["Today’s ✓", "Today’s", "Today’s"]
}

test "a bridge that's returned to has its own hints, and its ice as it was left" {
  tab = open_game()
  drag(tab, [4, 9, 10])
  tab.click("Hint")
  tab.click("Bridges")
  tab.click("Today’s Gray Reach")
  expect tab.texts(css(".hints dd")) == ["0"]
  wait(1s)
  tab.back()
  expect tab.texts(css(".hints dd")) == ["1"] and look_of(tab, 10) == :water
}

// This was saved by the first release. The other tests of bridges run as native code, and this one
// sees what a browser builds.
const old_save = `{"games":[{"name":{"strait":"reach","number":1},`
  + `"moves":[{"traveler":"fox","path":[2,8,9,16,21,27,29]}],"hints":2,"is_complete":false}]}`

test "a game that the first release saved opens on the same ice" {
  tab = open_tab("/?strait=sound&bridge=1")
  tab.store(:local, "melting-crossing", old_save)
  tab.visit("/")
  expect tab.texts(css(".bridge-name")) == ["Gray Reach, bridge 1"]
  expect words(tab) == "TERRACE" and tab.texts(css(".hints dd")) == ["2"]
  expect tab.texts(css(".columns-of-ice li")) == [
    "B 8, C 6, T 2, E 2, S 6, L 5",
    "S 4, A 12, E 2, R 1, C 7, O 3, A 3",
    "T 8, R 9, U 4, R 7, G 3, D 5",
    "C 7, E 8, A 6, A 5, R 5",
    "A 1, H 6, P 10, C 8",
    "S 6, E 6, A 10",
    "K 9, K 9, M 6, E 7",
    "N 5, I 8, P 12, R 6, O 1",
    "I 1, V 6, G 5, N 4, A 13, A 7",
    "N 6, A 4, I 3, S 7, U 6, N 11, W 6",
    "E 4, T 1, V 4, E 9, Y 9, H 6",
  ]
}

const crude_save = `{"games":[{"name":{"strait":"sound","number":68},"hints":0,"is_complete":false,`
  + `"moves":[{"traveler":"bear","path":[3,9,10,4]},{"traveler":"bear","path":[9,14,13,16]}]}]}`

test "a dropped word isn't walked, and a save that used it has only the words before it" {
  tab = open_tab("/?strait=sound&bridge=68")
  type_word(tab, "crap")
  tab.press("enter")
  expect prompt(tab) == "CRAP isn’t in the word list." and words(tab) == ""

  // These moves are CRAP and ROAM.
  tab.store(:local, "melting-crossing", crude_save)
  tab.reload()
  expect words(tab) == "" and ice_left(tab) == "415 of 415"
}

fn save_of(number: Int) -> Text {
  `{"name":{"strait":"jaws","number":`
    + "{number}"
    + `},"moves":[],"hints":3,"is_complete":false,"plan":[],"call_backs":[],"offers":[]}`
}

test "the last hundred bridges are remembered, and the one before them is let go" {
  tab = open_game()
  games = List.filled_by(100, i => save_of(i + 1))
  tab.store(:local, "melting-crossing", `{"games":[` + games.join(",") + "]}")
  drag(tab, grit)
  drag(tab, altar)
  saved = tab.stored(:local, "melting-crossing") else panic("the game was saved")
  expect games.filter(game => not saved.contains(game)) == [save_of(1)]
  tab.reload()
  expect words(tab) == "GRIT · ALTAR"
}

test "starting over is saved, and doesn't forget the hints" {
  tab = open_game()
  drag(tab, grit)
  tab.click("Hint")
  tab.click("Bridges")
  tab.click("Start this bridge over")
  tab.click("Start over")
  tab.reload()
  expect words(tab) == "" and tab.texts(css(".hints dd")) == ["1"]
}
