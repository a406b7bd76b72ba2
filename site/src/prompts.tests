import test_tabs { BrowserTab, css }
import ./player { altar, drag, grit, open_game, press_keys, tap }

with test_tabs

fn shows_bad_news(tab: BrowserTab) -> Bool { tab.count(css(".prompt.refused")) == 1 }

test "a refusal is shown as bad news, and help isn't" {
  tab = open_game()
  tab.set_frame_rate(1)
  expect not shows_bad_news(tab)

  // These are a hint's two steps, a choice of paths, a dead end, and a word that's ready.
  for keys in ["?", "? ?", "c", "g c", "g r i t"] {
    press_keys(tab, "escape {keys}")
    expect not shows_bad_news(tab)
  }

  // These are a word that's too short, one that isn't in the list, and a letter off the ice.
  for keys in ["g r enter", "g r i enter", "g z"] {
    press_keys(tab, "escape {keys}")
    expect shows_bad_news(tab)
  }

  tap(tab, [42])
  expect shows_bad_news(tab)
  press_keys(tab, "escape g r i t enter 1")
  expect shows_bad_news(tab)
}

test "a stranded traveler is bad news until a word is begun, and so is a hint's way back" {
  tab = open_game()
  tab.set_frame_rate(1)
  drag(tab, grit)
  drag(tab, altar)
  tab.click(css(".wolf"))
  drag(tab, [2, 8, 13, 18])
  drag(tab, [21, 25, 22])
  drag(tab, [18, 21, 24])
  expect tab.is_visible("Stranded") and shows_bad_news(tab)
  tap(tab, [23])
  expect not shows_bad_news(tab)
  tab.click("Hint")
  expect tab.is_visible("Take back 1 word") and shows_bad_news(tab)
}
