import random
import test_tabs { BrowserTab, css, open_tab }
import ./player {
  Cards, altar, center_of, coastals, drag, drag_and_hold, grit, has_walked, look_of, open_game,
  open_played, point_at, press_keys, prompt, routes, settle, swipe, tally, tap, totals, word,
}
import ./rules/atlas { Atlas }
import ./rules/dictionary
import ./rules/party { Traveler }
import ./rules/puzzle { BridgeName, build }
import ./rules/bridge { Bridge }
import ./rules/samples { first_bridge }

with test_tabs

test "dragging through a word walks it, and the next starts beside its end" {
  tab = open_game()
  drag(tab, grit)
  expect word(tab) == "" and prompt(tab) == "Start the next word on a slab beside Bear."
  tap(tab, [25])
  expect word(tab) == "" and prompt(tab) == "Each word starts next to where the last one ended."
  drag(tab, altar)
  expect prompt(tab) == "Spell a word for Reindeer, starting on a slab by the shore."
}

test "taps spell a word, which waits for Walk or for a second tap" {
  tab = open_game()
  tap(tab, [0, 6, 12])
  expect word(tab) == "GRI" and prompt(tab) == "Keep spelling." and tab.is_disabled("Walk")
  expect look_of(tab, 12) == :gold and look_of(tab, 18) == :ice
  tap(tab, [18])
  expect prompt(tab) == "Takes 5 from each slab."
  tab.click("Walk")
  tap(tab, altar)
  expect prompt(tab) == "Takes 5 from each slab. Bear gets across!"
  tap(tab, [39])
  expect prompt(tab) == "Spell a word for Reindeer, starting on a slab by the shore."
}

test "letters can be rubbed out by dragging back, by tapping, or all at once" {
  tab = open_game()
  drag(tab, [0, 6, 12, 17, 12])
  expect word(tab) == "GRI"
  tap(tab, [12])
  expect word(tab) == "GR"
  tap(tab, [0])
  expect word(tab) == "G"
  tab.click("Clear")
  expect word(tab) == "" and tab.is_disabled("Clear") and tab.is_disabled("Undo")
}

test "each mistake is explained" {
  tab = open_game()
  tap(tab, [12])
  expect prompt(tab) == "A first word starts by the shore where Bear is waiting."
  tap(tab, [0, 18])
  expect word(tab) == "G" and prompt(tab) == "Each letter has to touch the one before it."
  tap(tab, [1])
  expect prompt(tab) == "No word in the list starts with GC."
  tap(tab, [6, 11, 16])
  expect word(tab) == "GCRA"
    and prompt(tab) == "That slab has 4 left, and Bear weighs 5. Nobody has stepped there."
}

test "a slab that's worn out sinks, and Undo brings it back" {
  tab = open_game()
  tap(tab, [4, 9, 10])
  expect word(tab) == "CON" and prompt(tab) == "Takes 5 from each slab, and sinks 1."
  tab.click("Walk")
  settle()
  expect look_of(tab, 10) == :water and look_of(tab, 9) == :dim
  tab.click("Undo")
  expect look_of(tab, 10) == :ice and look_of(tab, 9) == :ice and tab.is_disabled("Undo")
}

test "a spent word can't be walked again" {
  tab = open_game()
  drag(tab, grit)
  drag(tab, altar)
  drag(tab, grit)
  expect prompt(tab) == "GRIT has been spent. Each word works once." and tab.is_disabled("Walk")
}

test "a second finger is ignored, and an interrupted touch walks nothing" {
  tab = open_game()
  canvas = css("canvas")
  tab.finger_down(canvas, center_of(tab, 0).x, center_of(tab, 0).y)
  tab.finger_down(canvas, center_of(tab, 4).x, center_of(tab, 4).y, finger: 2)
  tab.finger_up(finger: 2)
  for slab in grit[1..] {
    tab.finger_move(canvas, center_of(tab, slab).x, center_of(tab, slab).y)
  }

  tab.cancel_touch()
  expect word(tab) == "GRIT" and tab.is_disabled("Undo")
  point_at(tab, 21)
  expect word(tab) == "GRIT"
}

test "a finger that's down when the bridge changes doesn't block the next one" {
  tab = open_game()
  tab.click("Bridges")
  tab.click("Today’s Still Sound")
  tab.finger_down(css("canvas"), center_of(tab, 1).x, center_of(tab, 1).y)
  expect word(tab) == "P"
  tab.back()
  tab.finger_move(css("h1"), 10.0, 10.0)
  tab.finger_up()
  tap(tab, [2])
  expect word(tab) == "W"
}

test "the longest of words can be dragged or tapped, on each of its paths" {
  tab = open_game()
  path = each(coastals)
  if each(true, false) { drag(tab, path) } else { tap(tab, path + [25]) }
  expect has_walked(tab, path)
}

test "a straight drag from a slab to its neighbor catches no other on the way" {
  layout = Layout(first_bridge, each(400.0, 1200.0), 700.0)
  for from in first_bridge.all_slabs() {
    for to in first_bridge.all_slabs().filter(it => first_bridge.are_neighbors(from, it)) {
      (start, end) = (layout.center(first_bridge, from), layout.center(first_bridge, to))
      line = List.filled_by(11, step => start.toward(end, F64(step) / 10.0))
      var caught = line.filter_map(point => layout.slab_at(first_bridge, point, drag_reach))
      caught.dedup_by(slab => slab)
      expect caught == [from, to]
    }
  }
}

const sound_9 = build(BridgeName { strait: :sound, number: 9 }).solution.bridge

fn drag_on_sound_9(tab: BrowserTab, path: [Int], is_touch: Bool) {
  if is_touch { swipe(tab, path, bridge: sound_9) } else { drag(tab, path, bridge: sound_9) }
}

// These slabs spell LEARN, and the R is slab 5.
test "a drag stops at a slab that's too thin, and goes on once it's back on the last letter" {
  tab = open_tab("/?strait=sound&bridge=9")
  tab.set_frame_rate(1)
  is_touch = each(false, true)
  drag_on_sound_9(tab, [1, 0, 6, 5, 11], is_touch)
  expect word(tab) == "LEA" and totals(tab) == (0, 453)
  expect prompt(tab) == "That slab has 4 left, and Bear weighs 5."
  tab.click("Clear")
  drag_on_sound_9(tab, [1, 0, 6, 5, 6, 11], is_touch)
  expect routes(tab).bear == "LEAN" and totals(tab) == (1, 433)
  tab.click("Undo")
  tab.click(css(".reindeer"))
  drag_on_sound_9(tab, [1, 0, 6, 5, 11], is_touch)
  expect routes(tab).reindeer == "LEARN" and totals(tab) == (1, 433)
}

test "a drag that's let go while it's stopped says why, and leaves its letters for Walk" {
  tab = open_game()
  drag(tab, [1, 7, 6, 1])
  expect word(tab) == "CAR" and prompt(tab) == "A word can’t use a slab twice."
  drag(tab, coastals[0] + [28])
  expect word(tab) == "COASTAL" and prompt(tab) == "A word has 7 letters at most."
  drag(tab, grit + [25])
  expect word(tab) == "GRIT" and prompt(tab) == "Each letter has to touch the one before it."
  expect totals(tab) == (0, 381)
  tab.click("Walk")
  expect routes(tab).bear == "GRIT" and totals(tab) == (1, 361)
}

// The letters that a first drag leaves, and whether it's stopped, in the words of README.md.
fn modeled_drag(bridge: Bridge, traveler: Traveler, slabs: [Int]) -> (List<Int>, Bool) {
  var path = slabs[..1].list(), is_stopped = false
  for slab in slabs[1..] {
    last = path[path.size - 1]
    if is_stopped or slab == last {
      is_stopped = slab != last
    } else if path.get(path.size - 2) == slab {
      _ = path.pop()
    } else if bridge.slabs[slab].thickness < traveler.weight
        or path.has(slab)
        or not bridge.are_neighbors(last, slab)
        or path.size == 7 {
      is_stopped = true
    } else {
      path.push(slab)
    }
  }

  (path, is_stopped)
}

// The hand means to drag this path. It strays, goes back over the word, and may not return.
fn unsteady(atlas: Atlas, path: [Int], edit rng: random.Rng) -> List<Int> {
  var slabs = List<Int>()
  for count, slab in path {
    slabs.push(slab)
    if rng.chance(0.6) { continue }
    for _ in 0..rng.between(1, 2) {
      strays = atlas.neighbors[slab] + path[..count] + [rng.below(atlas.neighbors.size)]
      slabs.push(strays[rng.below(strays.size)])
    }

    if rng.chance(0.6) { slabs.push(slab) }
  }

  slabs
}

// This uses the mouse, which can jump. A test's finger slides, over slabs that the model can't see.
test "letting go walks just the slabs that were dragged through and kept, or else nothing" {
  set_time_limit(120s)
  tab = open_tab("/?strait=sound&bridge=9")
  tab.set_frame_rate(1)
  atlas = Atlas(sound_9)
  var rng = random.new(each(1..=3)), walked = 0, stopped = 0
  for _ in 0..25 {
    traveler = [Traveler.wolf, :bear][rng.below(2)]
    tab.press("{traveler.weight}")
    meant = atlas.words_from[rng.below(5)].filter(it => sound_9.slabs[it.path[0]].thickness >= 5)
    slabs = unsteady(atlas, (rng.choice(meant) else continue).path, edit rng)
    (path, is_stopped) = modeled_drag(sound_9, traveler, slabs)
    drag(tab, slabs, bridge: sound_9)
    if is_stopped or not dictionary.is_word(sound_9.letters(path)) {
      expect word(tab) == sound_9.word(path) and tally(tab).words == 0
      expect tab.count(css(".prompt.refused")) == Int(is_stopped)
      stopped += Int(is_stopped)
      tab.press("escape")
    } else {
      expect has_walked(tab, path, traveler: traveler)
      walked += 1
      tab.press("ctrl+z")
    }
  }

  expect walked >= 3 and stopped >= 3
}

// The arrow moves COASTAL to its other S, and the hint finishes GRIT.
test "a drag walks nothing once a key has changed its word" {
  tab = open_game()
  (path, key, left) = each<(List<Int>, Text, Text)>(
    (coastals[0], "right", "COASTAL"),
    ([0, 6], "?", "GRIT"),
    ([1, 7, 6], "t", "CART"),
  )

  drag_and_hold(tab, path)
  tab.press(key)
  tab.pointer_up()
  expect word(tab) == left and totals(tab) == (0, 381)
}

test "a drag walks nothing once another tab has walked a word" {
  (first, second) = (open_game(), open_game())
  drag_and_hold(first, [1, 7, 6])
  expect word(first) == "CAR"
  drag(second, grit)
  for slab in [12, 13] { point_at(first, slab) }
  first.pointer_up()
  expect word(first) == "" and routes(first) == Cards { bear: "GRIT" } and totals(first) == (1, 361)
}

test "a drag that carries on from tapped, typed or hinted letters walks the whole word" {
  tab = open_game()
  (tapped, keys, dragged) = each<(List<Int>, Text, List<Int>)>(
    ([0, 6], "", [12, 18]),
    ([], "g r", [6, 12, 18]),
    ([], "?", [12, 18]),
    ([], "g r z", [12, 18]),
  )

  tap(tab, tapped)
  press_keys(tab, keys)
  drag(tab, dragged)
  expect routes(tab) == Cards { bear: "GRIT" } and totals(tab) == (1, 361)
}

test "a press on a sunk or thin slab says who wore it, and a drag onto one doesn't" {
  tab = open_game()
  drag(tab, [4, 9, 10])
  expect routes(tab).bear == "CON" and totals(tab) == (1, 366)
  drag(tab, [15, 10])
  expect word(tab) == "S" and prompt(tab) == "That slab has sunk."
  tab.click("Clear")
  tap(tab, [10])
  expect prompt(tab) == "That slab has sunk. Worn by Bear’s CON."
  tap(tab, [9])
  expect prompt(tab) == "That slab has 3 left, and Bear weighs 5. Worn by Bear’s CON."
  drag(tab, [15, 9])
  expect prompt(tab) == "That slab has 3 left, and Bear weighs 5."
}

const jaws_8 = BridgeName { strait: :jaws, number: 8 }
const jaws_8_routes = build(jaws_8).solution

// Presses the first slab in a column that a screen reader would call this, such as "R 0".
fn press_in_column(tab: BrowserTab, column: Int, name: Str) {
  bridge = jaws_8_routes.bridge
  names = tab.texts(css(".columns-of-ice li"))[column].split_text(", ").list()
  slabs = bridge.all_slabs().filter(slab => bridge.slabs[slab].cell.column == column)
  tap(tab, [slabs[names.find(name) else -1]], bridge: bridge)
}

test "a slab that's sunk or too thin says so and who wore it, even if it's out of reach" {
  tab = open_played(jaws_8, jaws_8_routes.moves[..8])
  (width, height) = each((375, 667), (1280, 800))
  tab.resize(width, height)
  (canvas, undo) = (tab.bounding_box(css("canvas")), tab.bounding_box("Undo"))
  press_in_column(tab, 3, "R 0")
  expect prompt(tab) == "That slab has sunk. Worn by Bear’s ERROR and Wolf’s STAIR."
  press_in_column(tab, 4, "T 1")
  expect prompt(tab).ends_with(". Worn by Bear’s TRY and Wolf’s TERRACE.")
  expect tab.bounding_box(css("canvas")) == canvas and tab.bounding_box("Undo") == undo
  press_in_column(tab, 0, "E 1")
  expect prompt(tab).ends_with(". Nobody has stepped there.")
  drag(tab, [35], bridge: jaws_8_routes.bridge)
  expect prompt(tab) == "That slab has 1 left, and Wolf weighs 3. Nobody has stepped there."
  expect totals(tab) == (8, 211) and tally(tab).hints == 0
}

test "a sunk slab says who wore it at the ending too" {
  tab = open_played(jaws_8, jaws_8_routes.moves)
  press_in_column(tab, 3, "R 0")
  expect tab.is_visible("Everyone is across!")
  expect prompt(tab) == "That slab has sunk. Worn by Bear’s ERROR and Wolf’s STAIR."
  press_in_column(tab, 0, "S 3")
  expect prompt(tab) == ""
}
