import random
import test_tabs { BrowserTab, open_blank_tab, open_tab, wait }
import ./player { arm, bridge_name, drag, open_game_after, press_keys, tally, type_word }

with test_tabs

// The tests' clock starts on March 1, which is the 60th day of 2027.
test "an address that names no bridge gives today's" {
  tab = open_tab(each("/", "/?strait=jaws", "/?strait=moat&bridge=3", "/?strait=jaws&bridge=0"))
  expect bridge_name(tab) == "Still Sound, bridge 60"
}

test "a link that names no bridge says so, and which one is showing" {
  tab = open_tab(each("/?strait=jaws&bridge=100000", "/?strait=jawz&bridge=5", "/?strait=jaws"))
  expect bridge_name(tab) == "Still Sound, bridge 60"
  expect tab.is_visible("That link names no bridge, so this is Still Sound, bridge 60.")
}

fn has_warning(tab: BrowserTab) -> Bool { tab.screen().contains("names no bridge") }

test "the warning comes just when an address has a strait or a number, but not a good pair" {
  set_time_limit(120s)
  tab = open_game_after(1)
  tab.set_frame_rate(1)
  strait = each("", "strait=jaws", "strait=jawz", "strait=")
  for number in ["", "bridge=99999", "bridge=0", "bridge=5x", "bridge"] {
    tab.visit("/?" + ["from=mail", strait, number].filter(it => it != "").join("&"))
    is_good = strait == "strait=jaws" and number == "bridge=99999"
    expect bridge_name(tab)
      == (if is_good { "The Jaws, bridge 99999" } else { "Still Sound, bridge 1" })
    if is_good or strait + number == "" {
      expect not has_warning(tab)
    } else {
      expect tab.is_visible("That link names no bridge, so this is Still Sound, bridge 1.")
    }
  }

  tab.visit("/")
  expect not has_warning(tab)
}

test "the warning stays until it's answered, or the address names the bridge that's showing" {
  tab = open_tab("/?strait=jaws")
  tab.set_frame_rate(1)
  wait(30s)
  expect has_warning(tab)
  for button in each<List<Text>>(["OK"], ["Hint"], ["Bridges", "Today’s The Jaws"]) {
    tab.click(button)
  }

  expect not has_warning(tab)
}

test "today is the player's own" {
  tab = open_blank_tab()
  tab.set_time_zone("Pacific/Honolulu")
  tab.visit("/")
  expect bridge_name(tab) == "Still Sound, bridge 59"
}

fn walk_a_hinted_word(tab: BrowserTab) { press_keys(tab, "? ? enter") }

test "Back returns to a game that was played at the bare address, even after a reload" {
  tab = open_tab("/")
  tab.set_frame_rate(1)
  walk_a_hinted_word(tab)
  tab.click("Bridges")
  tab.click("Today’s The Jaws")
  walk_a_hinted_word(tab)
  tab.reload()
  tab.back()
  expect bridge_name(tab) == "Still Sound, bridge 60" and tab.is_enabled("Undo")
}

test "Back and Forward go through the bridges that were shown, wherever the player began" {
  set_time_limit(120s)
  tab = open_tab(each("/", "/?strait=moat&bridge=3", "/?strait=reach&bridge=7"))
  tab.set_frame_rate(1)
  var rng = random.new(each(1, 2))
  var history: List<Text> = [bridge_name(tab)], place = 0
  for _ in 0..4 {
    tab.click("Bridges")
    kind = if rng.chance(0.5) { "Today’s" } else { "Random" }
    tab.click("{kind} {Strait.all[rng.below(3)].title}")
    if bridge_name(tab) != history[place] {
      history = history[..place + 1] + [bridge_name(tab)]
      place += 1
    }

    walk_a_hinted_word(tab)
    if rng.chance(0.7) { tab.reload() }

    // This goes all the way back, and some of the way forward again.
    for earlier in reverse 0..place {
      tab.back()
      expect bridge_name(tab) == history[earlier]
    }

    place = rng.below(history.size)
    for later in 1..=place {
      tab.forward()
      expect bridge_name(tab) == history[later]
    }
  }
}

test "an older game that's finished at the bare address is still there after a reload" {
  tab = open_game_after(11, address: "/")
  drag(tab, arm)
  tab.reload()
  expect bridge_name(tab) == "Still Sound, bridge 1" and tab.is_visible("Everyone is across!")
  tab.visit("/")
  expect bridge_name(tab) == "Still Sound, bridge 60"
}

type Change = walk | undo | hint | start_over

// The other tab leaves a later game half done, which is what the bare address then chooses.
test "after any change to a game a reload shows the same bridge, wherever the player began" {
  set_time_limit(120s)
  tab = open_game_after(1, address: each("/", "/?from=mail", "/?strait=moat"))
  tab.set_frame_rate(1)
  match each(Change.all) {
    :walk => {
      type_word(tab, "flat")
      tab.press("enter")
    }
    :undo => tab.press("ctrl+z")
    :hint => tab.press("?")
    :start_over => for button in ["Bridges", "Start this bridge over", "Start over"] {
      tab.click(button)
    }
  }

  before = tally(tab)
  other = open_tab("/?strait=jaws&bridge=5")
  other.set_frame_rate(1)
  walk_a_hinted_word(other)
  tab.reload()
  expect bridge_name(tab) == "Still Sound, bridge 1" and tally(tab) == before
  tab.visit("/")
  expect bridge_name(tab) == "The Jaws, bridge 5"
}
