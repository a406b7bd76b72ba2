import test_tabs { css }
import ./player { color_at, drag, grit, layout_of, look_of, open_game, prompt, routes, settle }

with test_tabs

test "the canvas shows which slabs would hold the bear, and sea beside the narrows" {
  tab = open_game()
  expect [0, 10, 21, 42].all(slab => look_of(tab, slab) == :ice)  // Slab 10 has exactly 5.
  expect look_of(tab, 16) == :dim and look_of(tab, 20) == :dim
  expect color_at(tab, layout_of(tab).at(6.0, 4.0)).r < 60
}

test "a slab thins when the traveler reaches it, or at once if motion is to be reduced" {
  tab = open_game()
  is_reduced = each(false, true)
  tab.set_reduced_motion(is_reduced)
  drag(tab, [4, 9, 10])
  expect look_of(tab, 10) == (if is_reduced { :water } else { :ice })
  settle()
  expect look_of(tab, 10) == :water
}

test "the first screen says what to do, and the rules are a click away" {
  tab = open_game()
  tab.click(css(".fox"))
  expect prompt(tab)
    == "Get all five across. Drag or type a word for Fox, from a gold-edged slab. Each step thins the ice by 2."
  tab.click("How to play")
  expect tab.texts(css(".lineup li")) == ["Hare 1", "Fox 2", "Wolf 3", "Reindeer 4", "Bear 5"]
  expect tab.has_text(css("dialog"), "A word has 3 to 7 letters")
  expect tab.has_text(css("dialog"), "Press Call back and pick any word")
  expect tab.has_text(css("dialog"), "One press walks the named words on their old slabs")
  tab.press("escape")
  expect tab.count(css("dialog")) == 0
}

test "sound stays off once it's been turned off" {
  tab = open_game()
  tab.click("Sound on")
  tab.reload()
  expect tab.is_visible("Sound off")
}

test "on a phone the bridge runs down the screen, and the word's buttons stay in sight" {
  tab = open_game()
  tab.resize(360, 660)
  before = tab.bounding_box(css("canvas"))
  drag(tab, grit)
  expect layout_of(tab).is_upright and routes(tab).bear == "GRIT"
  expect tab.bounding_box(css("canvas")) == before and not tab.overflows_horizontally(css("html"))
  walk = tab.bounding_box("Walk")
  expect walk.y + walk.height <= 660.0
}

test "the page stands up to random use" {
  set_time_limit(120s)
  open_game().run_random_steps(40)
}
