import test_tabs { BrowserTab, css, open_tab, wait }
import ./player {
  Cards, altar, bridge_name, chosen, drag, grit, look_of, open_game, open_stored, press_keys,
  prompt, routes, stored_text, tally, totals, type_word, whereabouts, word,
}
import ./rules/crossing { replay }
import ./rules/puzzle { build }
import ./rules/samples { first_bridge, sound_1 }
import ./rules/score { Score }
import ./rules/strait { Strait }

with test_tabs

fn words(tab: BrowserTab) -> Text { tab.texts(css(".words")).join("") }

test "words and hints outlast a reload, and so does an Undo" {
  tab = open_game()
  drag(tab, grit)
  drag(tab, altar)
  tab.click("Hint")
  tab.reload()
  expect words(tab) == "GRIT · ALTAR" and tally(tab).hints == 1
  tab.click("Undo")
  tab.reload()
  expect words(tab) == "GRIT"
}

// README.md gives this crossing as its example.
test "a first word is stored as exactly this text, and a second gets the bear across" {
  tab = open_game()
  press_keys(tab, "g r i t enter")
  expect tab.stored(:local, "melting-crossing")
    == `{"games":[{"name":{"strait":"sound","number":1},`
      + `"moves":[{"traveler":"bear","path":[0,6,12,18]}],"hints":0,"is_complete":false,`
      + `"plan":[],"call_backs":[],"offers":[]}]}`
  press_keys(tab, "a l t a r enter")
  expect whereabouts(tab).bear == "Across" and chosen(tab) == "Reindeer" and totals(tab) == (2, 336)
}

test "each bridge has its own game, and the bare address returns to one that's half done" {
  tab = open_game()
  drag(tab, grit)
  tab.click("Bridges")
  tab.click("Today’s Gray Reach")
  expect words(tab) == ""
  tab.back()
  expect words(tab) == "GRIT"
  tab.visit("/")
  expect words(tab) == "GRIT"
}

test "two tabs on one bridge play the same game" {
  first = open_game()
  second = open_game()
  type_word(second, "we")
  drag(first, grit)
  expect words(second) == "GRIT" and word(second) == ""
  drag(second, altar)
  expect words(first) == "GRIT · ALTAR"
}

test "a word that's begun after a hint outlasts another tab's game on another bridge" {
  (first, second) = (open_game(), open_tab("/?strait=reach&bridge=1"))
  press_keys(first, "3 ? escape c")
  second.press("?")
  expect word(first) == "C"
}

test "a save is only followed as far as it keeps the rules" {
  tab = open_game()
  drag(tab, grit)
  drag(tab, altar)
  saved = tab.stored(:local, "melting-crossing") else panic("the game was saved")
  tab.store(:local, "melting-crossing", saved.replace("34,39", "34,999"))
  expect words(tab) == "GRIT"
  tab.store(:local, "melting-crossing", "not a save")
  tab.reload()
  expect words(tab) == ""
}

test "hints still work in a save whose count of them is as high as it can go" {
  tab = open_game()
  drag(tab, grit)
  saved = tab.stored(:local, "melting-crossing") else panic("the game was saved")
  tab.store(:local, "melting-crossing", saved.replace(`"hints":0`, `"hints":4294967295`))
  tab.click("Hint")
  expect word(tab) == "AL" and tally(tab).hints == 4294967295
}

test "the game goes on when nothing can be saved" {
  tab = open_game()
  drag(tab, grit)
  tab.set_storage_full(true)
  drag(tab, altar)
  expect words(tab) == "GRIT · ALTAR"
}

test "the picker ticks a bridge of today's once it's been crossed" {
  set_time_limit(120s)
  tab = open_tab("/")
  tab.set_frame_rate(1)
  while not tab.is_visible("Next bridge") { press_keys(tab, "? ? enter") }

  tab.click("Next bridge")
  expect tab.texts(css(".picker li button:first-child")) == ["Today’s ✓", "Today’s", "Today’s"]
}

test "a bridge that's returned to has its own hints, and its ice as it was left" {
  tab = open_game()
  drag(tab, [4, 9, 10])
  tab.click("Hint")
  tab.click("Bridges")
  tab.click("Today’s Gray Reach")
  expect tally(tab).hints == 0
  wait(1s)
  tab.back()
  expect tally(tab).hints == 1 and look_of(tab, 10) == :water
}

// This was saved by the first release. The other tests of bridges run as native code, and this one
// sees what a browser builds.
const old_save = `{"games":[{"name":{"strait":"reach","number":1},`
  + `"moves":[{"traveler":"fox","path":[2,8,9,16,21,27,29]}],"hints":2,"is_complete":false}]}`

test "a game that the first release saved opens on the same ice" {
  tab = open_tab("/?strait=sound&bridge=1")
  tab.store(:local, "melting-crossing", old_save)
  tab.visit("/")
  expect bridge_name(tab) == "Gray Reach, bridge 1"
  expect words(tab) == "TERRACE" and tally(tab).hints == 2
  expect tab.texts(css(".columns-of-ice li")) == [
    "B 8, C 6, T 2, E 2, S 6, L 5",
    "S 4, A 12, E 2, R 1, C 7, O 3, A 3",
    "T 8, R 9, U 4, R 7, G 3, D 5",
    "C 7, E 8, A 6, A 5, R 5",
    "A 1, H 6, P 10, C 8",
    "S 6, E 6, A 10",
    "K 9, K 9, M 6, E 7",
    "N 5, I 8, P 12, R 6, O 1",
    "I 1, V 6, G 5, N 4, A 13, A 7",
    "N 6, A 4, I 3, S 7, U 6, N 11, W 6",
    "E 4, T 1, V 4, E 9, Y 9, H 6",
  ]
}

const four_words =
  `{"traveler":"bear","path":[0,6,12,18]},{"traveler":"bear","path":[21,25,28,34,39]},`
    + `{"traveler":"wolf","path":[2,8,13,18]},{"traveler":"wolf","path":[21,25,22]}`

const tan = `{"traveler":"wolf","path":[18,21,24]}`

// Wolf has walked TAN, taken it back as a hint offered, and been given FO.
const save_with_every_field = `{"games":[{"name":{"strait":"sound","number":1},"moves":[`
  + four_words
  + `],"hints":2,"is_complete":false,"plan":[`
  + four_words
  + `,{"traveler":"wolf","path":[26,29,34,40]},`
  + `{"traveler":"reindeer","path":[1,7,6,11,17,21,24]},{"traveler":"reindeer","path":[23,27,33,39]},`
  + `{"traveler":"fox","path":[4,9,14,13,18,21,25]},{"traveler":"fox","path":[29,34,39]},`
  + `{"traveler":"hare","path":[2,8,14,19,22,25]},{"traveler":"hare","path":[28,27,32,38]}],`
  + `"call_backs":[{"kept":4,"lost":[`
  + tan
  + `],"order":[0,1,2,3,4]}],"offers":[{"moves":[`
  + "{four_words},{tan}"
  + `],"way":{"take_back":4}}],"hinted":"wolf"}]}`

test "every field of a save is read and written under the name that it has always had" {
  tab = open_stored(save_with_every_field.replace(`"hints":2`, `"hints":1`))
  tab.click("Hint")
  expect word(tab) == "FO" and tab.stored(:local, "melting-crossing") == save_with_every_field
  tab.click("Undo")
  expect routes(tab).wolf == "WEST · ALE · TAN"
}

const crude_save = `{"games":[{"name":{"strait":"sound","number":68},"hints":0,"is_complete":false,`
  + `"moves":[{"traveler":"bear","path":[3,9,10,4]},{"traveler":"bear","path":[9,14,13,16]}]}]}`

test "a dropped word isn't walked, and a save that used it has only the words before it" {
  tab = open_tab("/?strait=sound&bridge=68")
  type_word(tab, "crap")
  tab.press("enter")
  expect prompt(tab) == "CRAP isn’t in the word list." and words(tab) == ""

  // These moves are CRAP and ROAM.
  tab.store(:local, "melting-crossing", crude_save)
  tab.reload()
  expect words(tab) == "" and tally(tab) is Score { ice_left: 415, ice_at_first: 415, .. }
}

fn save_of(number: Int) -> Text {
  `{"name":{"strait":"jaws","number":`
    + "{number}"
    + `},"moves":[],"hints":3,"is_complete":false,"plan":[],"call_backs":[],"offers":[]}`
}

test "the last hundred bridges are remembered, and the one before them is let go" {
  tab = open_game()
  games = List.filled_by(100, i => save_of(i + 1))
  tab.store(:local, "melting-crossing", stored_text(games))
  drag(tab, grit)
  drag(tab, altar)
  saved = tab.stored(:local, "melting-crossing") else panic("the game was saved")
  expect games.filter(game => not saved.contains(game)) == [save_of(1)]
  tab.reload()
  expect words(tab) == "GRIT · ALTAR"
}

test "starting over is saved, and doesn't forget the hints" {
  tab = open_game()
  drag(tab, grit)
  tab.click("Hint")
  tab.click("Bridges")
  tab.click("Start this bridge over")
  tab.click("Start over")
  tab.reload()
  expect words(tab) == "" and tally(tab).hints == 1
}

fn finished(name: BridgeName) -> SavedGame {
  SavedGame { name, moves: build(name).solution.moves, hints: 0, is_complete: true }
}

const warning = "A saved game couldn’t be read."

const unreadable =
  `{"name":{"strait":"sound","number":2},"moves":[],"hints":-1,"is_complete":false}`

test "a game that can't be read hides no other, and is mentioned until the player plays on" {
  text = stored_text([json.encode(finished(sound_1)), unreadable])
  tab = open_stored(text)
  expect tab.is_visible("Everyone is across!") and totals(tab) == (12, 215)
  expect tab.is_visible(warning)
  tab.click("OK")
  expect not tab.is_visible(warning)

  tab.visit("/?strait=reach&bridge=1")
  expect tab.is_visible(warning)
  type_word(tab, "2terrace")
  tab.press("enter")
  expect words(tab) == "TERRACE" and not tab.is_visible(warning)
  tab.reload()
  expect words(tab) == "TERRACE" and not tab.is_visible(warning)
  tab.visit("/?strait=sound&bridge=1")
  expect tab.is_visible("Everyone is across!") and totals(tab) == (12, 215)
  expect tab.stored(:local, "melting-crossing.replaced") == text
}

test "the page says so when no game can be read, and new words are saved" {
  whole = json.encode(finished(sound_1))
  text = stored_text([whole, unreadable]).first_bytes(whole.size / 2)
  tab = open_stored(text)
  (width, height) = each((1280, 800), (375, 667))
  tab.resize(width, height)
  expect words(tab) == "" and tab.is_visible(warning)
  drag(tab, grit)
  tab.reload()
  expect words(tab) == "GRIT" and not tab.is_visible(warning)
  expect tab.stored(:local, "melting-crossing.unread") == text
}

test "a damaged save and a broken link are both mentioned, until a hint is taken" {
  whole = `{"name":{"strait":"sound","number":1},`
    + `"moves":[{"traveler":"reindeer","path":[4,9,14,13,18,21,25]}],"hints":0,"is_complete":false}`
  broken_link = "That link names no bridge, so this is Still Sound, bridge 1."
  tab = open_stored(`{"games":[` + whole + `,{"name":{"str`, address: "/?strait=moat")
  expect routes(tab) == Cards { reindeer: "COASTAL" } and totals(tab) == (1, 353)
  expect tab.is_visible(warning) and tab.is_visible(broken_link)
  tab.click("Hint")
  expect word(tab) == "FL" and not tab.is_visible(warning) and not tab.is_visible(broken_link)
  tab.reload()
  expect routes(tab) == Cards { reindeer: "COASTAL" } and not tab.is_visible(warning)
}

test "nothing is said of damage when nothing is stored" {
  expect not open_game().is_visible(warning)
}

// The last slab of the last word is one that no bridge has.
fn with_last_word_refused(take game: SavedGame) -> SavedGame {
  edit path = game.moves[game.moves.size - 1].path
  path[path.size - 1] = 999
  game
}

test "a finished save with a word that's refused is half done for the bare address" {
  tab = open_stored(
    stored_text([json.encode(with_last_word_refused(finished(sound_1)))]),
    address: "/",
  )
  expect bridge_name(tab) == "Still Sound, bridge 1" and totals(tab) == (11, 218)
  expect whereabouts(tab).hare == "On the ice" and not tab.is_visible(warning)
}

test "a finished save with a word that's refused gets no tick" {
  todays = finished(BridgeName { strait: :sound, number: 60 })
  (game, label) = each((todays, "Today’s ✓"), (with_last_word_refused(todays), "Today’s"))
  tab = open_stored(stored_text([json.encode(game)]))
  tab.click("Bridges")
  expect tab.texts(css(".picker li button:first-child"))[0] == label
}

test "wherever the stored text is changed or cut off, every untouched game is read, and a loss is noticed" {
  games = Strait.all.map(strait => {
    game = finished(BridgeName { strait, number: 1 })
    SavedGame { ..game, moves: game.moves[..2], plan: game.moves[..3] }
  })

  texts = games.map(game => json.encode(game))
  whole = stored_text(texts)
  starts = texts.map(text => whole.find_bytes(text) else panic("it was stored"))
  junk = each<Text?>(none, "", "x", "-", "7", ",", `"`, "[", "]", "\{", "}")
  for at in 0..whole.size {
    damaged = if junk is some(put) { whole[..at] + put + whole[at + 1..] } else { whole[..at] }
    opened = read_saves(damaged) else Saves { is_salvaged: true }
    expect opened.is_salvaged or opened.games.size == games.size
    for i, game in games {
      is_untouched = starts[i] + texts[i].size <= at or (at < starts[i] and junk is not none)
      expect opened.games.has(game) or not is_untouched
    }
  }
}

test "a save is finished just when it opens with everyone across, whatever it says" (
  place: u8,
  slab: Int,
  is_complete: Bool,
) {
  var game = SavedGame { ..finished(sound_1), is_complete }
  if edit game.moves.get(place) is some(move) { move.path[0] = slab }
  expect game.is_finished() == replay(first_bridge, game.moves).is_complete()
}
