import test_tabs { css }
import ./player { color_at, first_bridge, layout_of, look_of, open_game }

with test_tabs

test "the canvas shows which slabs would hold the bear, and sea beside the narrows" {
  tab = open_game()
  expect [0, 10, 21, 42].all(slab => look_of(tab, slab) == :ice)  // Slab 10 has exactly 5.
  expect look_of(tab, 16) == :dim and look_of(tab, 20) == :dim
  expect color_at(tab, layout_of(tab).at(6.0, 4.0)).r < 60
}
