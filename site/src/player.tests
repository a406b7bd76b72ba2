// Helpers for the page tests, which mostly play on the first bridge of Still Sound. Each slab is
// shown here as its number, its letter and its thickness.
//
//            5 O 6           16 E 4            23 G 6            32 S 7
//     0 G 9          11 A 7           20 A 1            27 E 9            38 T 7
//            6 R 11          17 V 8            24 N 12           33 A 7
//     1 C 8          12 I 12          21 A 14           28 T 11           39 R 13
//            7 A 8           18 T 13           25 L 19           34 A 10
//     2 W 9          13 S 10          22 E 5            29 O 7            40 M 7
//            8 E 9           19 S 9            26 F 9            35 D 7
//     3 V 8          14 A 14                            30 L 9            41 A 8
//            9 O 8                                               36 C 10
//     4 C 11         15 S 7                             31 A 8            42 T 9
//           10 N 5                                               37 T 10
import json
import test_tabs { BrowserTab, TestColor, css, open_blank_tab, open_tab, wait }
import ./rules/bridge { Bridge }
import ./rules/crossing { Move, replay }
import ./rules/party { Traveler }
import ./rules/puzzle { BridgeName, build }
import ./rules/samples { first_bridge, first_routes, sound_1 }
import ./rules/score { Score }
import ./saves { SavedGame }
import ./scene/layout { Layout }
import ./scene/point { Point }

pub const grit: List<Int> = [0, 6, 12, 18]
pub const altar: List<Int> = [21, 25, 28, 34, 39]

// This is the hare's, and the last of the routes' twelve words.
pub const arm: List<Int> = [34, 39, 40]

pub fn open_game() -> BrowserTab {
  tab = open_tab("/?strait=sound&bridge=1")
  tab.set_frame_rate(5)
  tab
}

pub fn layout_of(tab: BrowserTab, bridge: Bridge = first_bridge) -> Layout {
  box = tab.bounding_box(css("canvas"))
  Layout(bridge, box.width, box.height)
}

pub fn center_of(tab: BrowserTab, slab: Int, bridge: Bridge = first_bridge) -> Point {
  layout_of(tab, bridge: bridge).center(bridge, slab)
}

pub fn point_at(tab: BrowserTab, slab: Int, bridge: Bridge = first_bridge) {
  center = center_of(tab, slab, bridge: bridge)
  tab.point_at(css("canvas"), center.x, center.y)
}

// Presses on the first slab, and moves through the rest.
pub fn drag_and_hold(tab: BrowserTab, path: [Int], bridge: Bridge = first_bridge) {
  for i, slab in path {
    point_at(tab, slab, bridge: bridge)
    if i == 0 { tab.pointer_down() }
  }
}

pub fn drag(tab: BrowserTab, path: [Int], bridge: Bridge = first_bridge) {
  drag_and_hold(tab, path, bridge: bridge)
  tab.pointer_up()
}

// A drag with a finger, which unlike a mouse doesn't move the focus.
pub fn swipe(tab: BrowserTab, path: [Int], bridge: Bridge = first_bridge) {
  for i, slab in path {
    Point { x, y } = center_of(tab, slab, bridge: bridge)
    if i == 0 { tab.finger_down(css("canvas"), x, y) } else { tab.finger_move(css("canvas"), x, y) }
  }

  tab.finger_up()
}

pub fn tap(tab: BrowserTab, slabs: [Int], bridge: Bridge = first_bridge) {
  for slab in slabs { drag(tab, [slab], bridge: bridge) }
}

pub fn type_word(tab: BrowserTab, letters: Str) {
  for letter in letters.chars { tab.press("{letter}") }
}

pub fn press_keys(tab: BrowserTab, keys: Str) {
  for key in keys.words() { tab.press(key) }
}

pub type Input = mouse | keys | touch

// Presses a button, or the keys that do the same.
pub fn use(tab: BrowserTab, input: Input, button: Str, keys: Str) {
  match input {
    :mouse => tab.click(button)
    :keys => press_keys(tab, keys)
    :touch => tab.tap(button)
  }
}

// Follows the routes that the bridge was built from.
pub fn walk_everyone_over(tab: BrowserTab) {
  for move in first_routes.moves {
    tab.click(css(".{move.traveler.name}"))
    drag(tab, move.path)
  }
}

// The text that a browser has stored when it has these games, each of which is in JSON.
pub fn stored_text(games: [Text]) -> Text { `{"games":[` + games.join(",") + "]}" }

// Opens an address, in a browser that has this text stored.
pub fn open_stored(text: Str, address: Str = "/?strait=sound&bridge=1") -> BrowserTab {
  tab = open_blank_tab()
  tab.store(:local, "melting-crossing", text)
  tab.visit(address)
  tab.set_frame_rate(5)
  tab
}

// Opens a bridge's own address, or another, in a browser that has just these words on it saved.
pub fn open_played(name: BridgeName, moves: [Move], address: Str? = none) -> BrowserTab {
  played = replay(build(name).bridge(), moves)
  expect played.moves == moves
  game = SavedGame { name, moves, hints: 0, is_complete: played.is_complete() }
  own_address = "/?strait={name.strait.name}&bridge={name.number}"
  open_stored(stored_text([json.encode(game)]), address: address else own_address)
}

// Opens a game that has had the first `count` words of those routes.
pub fn open_game_after(count: Int, address: Str? = none) -> BrowserTab {
  open_played(sound_1, first_routes.moves[..count], address: address)
}

pub fn bridge_name(tab: BrowserTab) -> Text { tab.texts(css(".bridge-name")).join("") }
pub fn word(tab: BrowserTab) -> Text { tab.texts(css(".word span")).join("") }
pub fn off_ice(tab: BrowserTab) -> Text { tab.texts(css(".word .off-ice")).join("") }
pub fn prompt(tab: BrowserTab) -> Text { tab.texts(css(".prompt")).join("") }

// Waits for the travelers to walk a few words, and for the splashes to fade.
pub fn settle() { wait(4s) }

// The color of the next frame at this point.
pub fn color_at(tab: BrowserTab, point: Point) -> TestColor {
  wait(250ms)
  tab.color_at(css("canvas"), point.x, point.y)
}

pub type Look = ice | gold | dim | water

// A point on a slab's top, just to the right of its letter.
pub fn top_of(tab: BrowserTab, slab: Int) -> Point {
  center_of(tab, slab) + Point { x: 0.52 * layout_of(tab).radius }
}

pub fn look_of(tab: BrowserTab, slab: Int) -> Look {
  color = color_at(tab, top_of(tab, slab))
  if color.r > color.b + 60 { return :gold }
  if color.b > 190 { :ice } else if color.b > 130 { :dim } else { :water }
}

// COASTAL has seven letters, which is the most, and can be spelled through either of two S's.
pub const coastals: List<List<Int>> = [[4, 9, 14, 13, 18, 21, 25], [4, 9, 14, 19, 18, 21, 25]]

// Whether the one word that's been walked took this path.
pub fn has_walked(tab: BrowserTab, path: [Int], traveler: Traveler = :bear) -> Bool {
  slabs = path.map(slab => "{slab}").join(",")
  saved = tab.stored(:local, "melting-crossing") else return false
  saved.contains(`"moves":[{"traveler":"` + traveler.name + `","path":[` + slabs + "]}]")
}

// One line from each traveler's card in the list.
pub data Cards {
  hare: Text = "",
  fox: Text = "",
  wolf: Text = "",
  reindeer: Text = "",
  bear: Text = "",
}

fn cards(tab: BrowserTab, line: Str) -> Cards {
  texts = Traveler.all.map(traveler => tab.texts(css(".{traveler.name} {line}")).join(""))
  [hare, fox, wolf, reindeer, bear] = texts else panic("there are five travelers")
  Cards { hare, fox, wolf, reindeer, bear }
}

pub fn routes(tab: BrowserTab) -> Cards { cards(tab, ".words") }
pub fn whereabouts(tab: BrowserTab) -> Cards { cards(tab, ".whereabouts") }

pub const all_across = Cards {
  hare: "Across",
  fox: "Across",
  wolf: "Across",
  reindeer: "Across",
  bear: "Across",
}

// The figures under the party.
pub fn tally(tab: BrowserTab) -> Score {
  shown = tab.texts(css(".tally dd")).join(" ")
  numbers = shown.words().list().filter_map(it => it.to_int())
  [words, par, ice_left, ice_at_first, slabs_sunk, hints] = numbers else panic("it shows {shown}")
  Score { words, par, ice_left, ice_at_first, slabs_sunk, hints }
}

// The two figures that most tests ask about: how many words there are, and how much ice.
pub fn totals(tab: BrowserTab) -> (Int, Int) {
  shown = tally(tab)
  (shown.words, shown.ice_left)
}

pub fn chosen(tab: BrowserTab) -> Text { tab.texts(css("[aria-pressed=true] .name")).join("") }

// Picks a word to call back to, such as "Bear’s ALTAR".
pub fn pick(tab: BrowserTab, whose_word: Str) {
  tab.click("Call back")
  tab.click(whose_word)
}

// Picks Bear’s ALTAR from the built-in routes. By keys it goes past that word, and comes back.
pub fn pick_altar(tab: BrowserTab, input: Input) {
  use(tab, input, "Call back", "-")
  use(tab, input, "Bear’s ALTAR", "tab right right right down down down up enter")
}

pub fn question(tab: BrowserTab) -> Text { tab.texts(css("dialog.confirm p")).join("") }
pub fn agree(tab: BrowserTab) { tab.click(css("dialog.confirm .danger")) }

pub fn call_back(tab: BrowserTab, whose_word: Str) {
  pick(tab, whose_word)
  agree(tab)
}
