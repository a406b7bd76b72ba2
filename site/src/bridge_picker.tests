import random
import test_tabs { BrowserTab, css, open_blank_tab, open_tab, wait }
import ./player {
  altar, arm, drag, grit, open_game, open_game_after, press_keys, tally, type_word, word,
}
import ./rules/score { Score }
import ./rules/strait { Strait }

with test_tabs

fn bridge_name(tab: BrowserTab) -> Text { tab.texts(css(".bridge-name")).join("") }

// The tests' clock starts on March 1, which is the 60th day of 2027.
test "an address that names no bridge gives today's" {
  tab = open_tab(each("/", "/?strait=jaws", "/?strait=moat&bridge=3", "/?strait=jaws&bridge=0"))
  expect bridge_name(tab) == "Still Sound, bridge 60"
}

test "a link that names no bridge says so, and which one is showing" {
  tab = open_tab(each("/?strait=jaws&bridge=100000", "/?strait=jawz&bridge=5", "/?strait=jaws"))
  expect bridge_name(tab) == "Still Sound, bridge 60"
  expect tab.is_visible("That link names no bridge, so this is Still Sound, bridge 60.")
}

fn has_warning(tab: BrowserTab) -> Bool { tab.screen().contains("names no bridge") }

test "the warning comes just when an address has a strait or a number, but not a good pair" {
  set_time_limit(120s)
  tab = open_game_after(1)
  tab.set_frame_rate(1)
  strait = each("", "strait=jaws", "strait=jawz", "strait=")
  for number in ["", "bridge=99999", "bridge=0", "bridge=5x", "bridge"] {
    tab.visit("/?" + ["from=mail", strait, number].filter(it => it != "").join("&"))
    is_good = strait == "strait=jaws" and number == "bridge=99999"
    expect bridge_name(tab)
      == (if is_good { "The Jaws, bridge 99999" } else { "Still Sound, bridge 1" })
    if is_good or strait + number == "" {
      expect not has_warning(tab)
    } else {
      expect tab.is_visible("That link names no bridge, so this is Still Sound, bridge 1.")
    }
  }

  tab.visit("/")
  expect not has_warning(tab)
}

test "the warning stays until it's answered, or the address names the bridge that's showing" {
  tab = open_tab("/?strait=jaws")
  tab.set_frame_rate(1)
  wait(30s)
  expect has_warning(tab)
  for button in each<List<Text>>(["OK"], ["Hint"], ["Bridges", "Today’s The Jaws"]) {
    tab.click(button)
  }

  expect not has_warning(tab)
}

test "today is the player's own" {
  tab = open_blank_tab()
  tab.set_time_zone("Pacific/Honolulu")
  tab.visit("/")
  expect bridge_name(tab) == "Still Sound, bridge 59"
}

test "another bridge starts clean, has its own address, and Back returns" {
  tab = open_game()
  drag(tab, grit)
  type_word(tab, "al")
  tab.click("Bridges")
  tab.click("Today’s The Jaws")
  expect bridge_name(tab) == "The Jaws, bridge 60" and tab.address() == "/?strait=jaws&bridge=60"
  expect word(tab) == "" and tab.is_disabled("Undo") and tab.count(css(".columns-of-ice li")) == 13
  tab.click("Bridges")
  tab.click("Random Gray Reach")
  expect bridge_name(tab).starts_with("Gray Reach") and tab.count(css(".columns-of-ice li")) == 11
  tab.back()
  tab.back()
  expect bridge_name(tab) == "Still Sound, bridge 1"
}

test "a bridge can be started over, and keys don't spell behind the dialog" {
  tab = open_game()
  drag(tab, grit)
  tab.click("Bridges")
  tab.press("a")
  expect word(tab) == ""
  tab.click("Start this bridge over")
  tab.click("Start over")
  expect tally(tab) is Score { words: 0, par: 12, ice_left: 381, ice_at_first: 381, .. }
}

test "starting over asks first, and says how many words will be lost" {
  tab = open_game_after(12)
  tab.click("Bridges")
  tab.double_click("Start this bridge over")
  expect tab.is_visible("12 words will be lost.")
  tab.click("Cancel")
  tab.reload()
  expect tab.is_visible("Everyone is across!")
  tab.click("Bridges")
  tab.click("Start this bridge over")
  tab.click("Start over")
  expect tab.texts(css(".words")).join("") == ""
    and tally(tab) is Score { ice_left: 381, ice_at_first: 381, .. }
  expect tab.count(css("dialog")) == 0
}

// A double click's second press may land on any part of the question, by the window's size.
test "no double press agrees to start over, and declining changes nothing" {
  set_time_limit(120s)
  tab = open_game_after(1)
  tab.set_frame_rate(1)
  (width, height) = each((320, 568), (375, 667), (700, 360), (1280, 800))
  tab.resize(width, height)
  type_word(tab, "az")
  saved = tab.stored(:local, "melting-crossing")
  tab.click("Bridges")
  tab.double_click("Start this bridge over")
  expect tab.is_visible("1 word will be lost.")
  tab.press("escape")
  expect not tab.is_visible("1 word will be lost.")

  // The second Enter is heard by Cancel.
  tab.press_in("Start this bridge over", "enter")
  tab.press("enter")
  tab.click("Close")
  expect tab.stored(:local, "melting-crossing") == saved and word(tab) == "AZ"
}

test "the question goes if another tab changes the game, since its count would be wrong" {
  (first, second) = (open_game(), open_game())
  drag(first, grit)
  first.click("Bridges")
  first.click("Start this bridge over")
  expect first.is_visible("Start over")
  drag(second, altar)
  expect not first.is_visible("Start over")
    and tally(first) is Score { ice_left: 336, ice_at_first: 381, .. }
}

fn walk_a_hinted_word(tab: BrowserTab) { press_keys(tab, "? ? enter") }

test "Back returns to a game that was played at the bare address, even after a reload" {
  tab = open_tab("/")
  tab.set_frame_rate(1)
  walk_a_hinted_word(tab)
  tab.click("Bridges")
  tab.click("Today’s The Jaws")
  walk_a_hinted_word(tab)
  tab.reload()
  tab.back()
  expect bridge_name(tab) == "Still Sound, bridge 60" and tab.is_enabled("Undo")
}

test "Back and Forward go through the bridges that were shown, wherever the player began" {
  set_time_limit(120s)
  tab = open_tab(each("/", "/?strait=moat&bridge=3", "/?strait=reach&bridge=7"))
  tab.set_frame_rate(1)
  var rng = random.new(each(1, 2))
  var history: List<Text> = [bridge_name(tab)], place = 0
  for _ in 0..4 {
    tab.click("Bridges")
    kind = if rng.chance(0.5) { "Today’s" } else { "Random" }
    tab.click("{kind} {Strait.all[rng.below(3)].title}")
    if bridge_name(tab) != history[place] {
      history = history[..place + 1] + [bridge_name(tab)]
      place += 1
    }

    walk_a_hinted_word(tab)
    if rng.chance(0.7) { tab.reload() }

    // This goes all the way back, and some of the way forward again.
    for earlier in reverse 0..place {
      tab.back()
      expect bridge_name(tab) == history[earlier]
    }

    place = rng.below(history.size)
    for later in 1..=place {
      tab.forward()
      expect bridge_name(tab) == history[later]
    }
  }
}

test "an older game that's finished at the bare address is still there after a reload" {
  tab = open_game_after(11, address: "/")
  drag(tab, arm)
  tab.reload()
  expect bridge_name(tab) == "Still Sound, bridge 1" and tab.is_visible("Everyone is across!")
  tab.visit("/")
  expect bridge_name(tab) == "Still Sound, bridge 60"
}

type Change = walk | undo | hint | start_over

// The other tab leaves a later game half done, which is what the bare address then chooses.
test "after any change to a game a reload shows the same bridge, wherever the player began" {
  set_time_limit(120s)
  tab = open_game_after(1, address: each("/", "/?from=mail", "/?strait=moat"))
  tab.set_frame_rate(1)
  match each(Change.all) {
    :walk => {
      type_word(tab, "flat")
      tab.press("enter")
    }
    :undo => tab.press("ctrl+z")
    :hint => tab.press("?")
    :start_over => for button in ["Bridges", "Start this bridge over", "Start over"] {
      tab.click(button)
    }
  }

  before = tally(tab)
  other = open_tab("/?strait=jaws&bridge=5")
  other.set_frame_rate(1)
  walk_a_hinted_word(other)
  tab.reload()
  expect bridge_name(tab) == "Still Sound, bridge 1" and tally(tab) == before
  tab.visit("/")
  expect bridge_name(tab) == "The Jaws, bridge 5"
}
