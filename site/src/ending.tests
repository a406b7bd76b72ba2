import test_tabs { BrowserTab, TestColor, css, wait }
import ./player {
  altar, arm, call_back, color_at, drag, layout_of, open_game, open_game_after, pick, prompt,
  routes, settle, swipe, tally, top_of, type_word, walk_everyone_over,
}
import ./rules/crossing { Crossing }
import ./rules/party { Traveler }
import ./rules/samples { first_bridge, first_routes, move }
import ./rules/way_back { go_back }
import ./scene/motion { hops_of }
import ./scene/shores { far_berth }
import ./scene/trails { trail_points }

with test_tabs

test "the totals follow each word" {
  tab = open_game()
  expect tab.texts(css(".tally dd")) == ["0 par 12", "381 of 381", "0", "0"]
  drag(tab, [4, 9, 10])
  expect tab.texts(css(".tally dd")) == ["1 par 12", "366 of 381", "1", "0"]
}

test "the ending comes once all five are over, and Undo goes back to the game" {
  set_time_limit(120s)
  tab = open_game()
  walk_everyone_over(tab)

  // The routes take 14 steps at 4, 11 at 2, 9 at 5, 10 at 3 and 13 at 1, which is 166.
  expect tab.is_visible("Everyone is across!")
  expect tab.texts(css(".tally dd")) == ["12 par 12", "215 of 381", "0", "0"]
  expect tab.texts(css(".stars .earned")) == ["All across", "Par or under", "No hints"]
  tab.click("Share")
  [title, result, link] = (tab.copied() else "").lines() else panic("the summary has three lines")
  expect title == "The Melting Crossing: Still Sound, bridge 1"
  expect result == "★★★ 12 words (par 12), with 215 of 381 ice left"
  expect link.starts_with("http") and link.ends_with("/?strait=sound&bridge=1")
  tab.click("Undo")
  expect not tab.is_visible("Everyone is across!")
  expect prompt(tab) == "Start the next word on a slab beside Hare."
}

test "a hint and a word over par each cost their star, and Share says so" {
  tab = open_game_after(11)
  tab.click("Hint")
  tab.press("escape")
  drag(tab, [29, 30, 35])
  drag(tab, arm)
  expect routes(tab).hare == "VESSEL · FOLD · OLD · ARM"
  expect tab.texts(css(".stars .earned")) == ["All across"]
  tab.click("Share")
  expect (tab.copied() else "").lines()[1] == "★☆☆ 13 words (par 12), with 212 of 381 ice left"
}

table trail_color(traveler: Traveler) -> (Int, Int, Int) {
  :hare     => (255, 111, 181)
  :fox      => (255, 194, 31)
  :wolf     => (61, 220, 132)
  :reindeer => (160, 123, 255)
  :bear     => (255, 90, 69)
}

// Whether a trail is drawn boldly between the second and third slabs of a traveler's route.
fn has_trail(tab: BrowserTab, traveler: Traveler) -> Bool {
  hops = hops_of(first_routes).filter(hop => hop.traveler == traveler)
  points = trail_points(layout_of(tab), first_routes, traveler, hops)
  TestColor { r, g, b, .. } = color_at(tab, points[1].toward(points[2], 0.5))
  (r, g, b) == trail_color(traveler)
}

fn bold_trails(tab: BrowserTab) -> List<Traveler> {
  Traveler.all.filter(traveler => has_trail(tab, traveler))
}

test "all five trails are drawn at the end, and one can be picked out" {
  set_time_limit(120s)
  tab = open_game()
  walk_everyone_over(tab)
  wait(15s)
  expect bold_trails(tab) == Traveler.all
  tab.hover(css(".wolf"))
  expect bold_trails(tab) == [:wolf]
}

test "someone who has played by touch sees all five trails at the end" {
  tab = open_game_after(11)
  tab.tap(css(".hare"))
  swipe(tab, arm)
  settle()
  expect bold_trails(tab) == Traveler.all
}

// In a narrow window the list is under the bridge, so a finger lands on it to scroll.
fn scroll_over(tab: BrowserTab, card: Str) {
  tab.finger_down(card, 100.0, 20.0)
  tab.finger_move(card, 100.0, 70.0)
  tab.finger_up()
}

test "the ending shows all five trails, whatever was done to the list before it" {
  set_time_limit(120s)
  tab = open_game_after(11)
  tab.set_reduced_motion(true)
  match each(0..4) {
    0 => tab.tap(css(".wolf"))
    1 => scroll_over(tab, css(".wolf"))
    2 => tab.click(css(".wolf"))
    else => tab.focus(css(".wolf"))
  }

  match each(0..3) {
    0 => swipe(tab, arm)
    1 => drag(tab, arm)
    else => {
      type_word(tab, "arm")
      tab.press("enter")
    }
  }

  expect bold_trails(tab) == Traveler.all
}

test "a finger picks out a trail by a tap, and not by scrolling past" {
  tab = open_game_after(12)
  scroll_over(tab, css(".fox"))
  expect bold_trails(tab) == Traveler.all
  tab.tap(css(".wolf"))
  scroll_over(tab, css(".fox"))
  expect bold_trails(tab) == [:wolf]
  tab.tap(css(".ending h2"))
  expect bold_trails(tab) == Traveler.all
}

test "Watch plays the crossing again from the start" {
  set_time_limit(120s)
  tab = open_game()
  walk_everyone_over(tab)
  wait(15s)
  tab.click("Watch")
  wait(2s)
  expect has_trail(tab, :reindeer) and not has_trail(tab, :hare)
  wait(12s)
  expect has_trail(tab, :hare) and tab.is_visible("Everyone is across!")
}

// Slab 22 starts with 5, and has 1 both before and after the last word.
test "an Undo in the middle of Watch shows the ice as it is now" {
  tab = open_game_after(12)
  worn = color_at(tab, top_of(tab, 22))
  tab.click("Watch")
  expect color_at(tab, top_of(tab, 22)) != worn
  tab.click("Undo")
  expect color_at(tab, top_of(tab, 22)) == worn
}

test "Watch plays when motion is to be reduced, since it was asked for" {
  tab = open_game_after(12)
  tab.set_reduced_motion(true)
  tab.click("Watch")
  wait(2s)
  expect bold_trails(tab) == [:reindeer]
}

test "pressing twice where the ending has Undo takes back two words, and no hint" {
  tab = open_game_after(12)
  tab.resize(390, 800)
  undo = tab.bounding_box("Undo")
  for _ in 0..2 {
    tab.point_at(css("body"), undo.x + undo.width / 2.0, undo.y + undo.height / 2.0)
    tab.pointer_down()
    tab.pointer_up()
    wait(1s)
  }

  expect tally(tab).hints == 0 and routes(tab).hare == "VESSEL"
}

// It's the one button that people press again and again without looking.
test "in a window of any size, no other button takes the place of Undo as a game is taken back" {
  set_time_limit(120s)
  tab = open_game_after(12)
  tab.set_frame_rate(1)
  (width, height) = each((320, 568), (390, 800), (672, 900), (700, 360), (961, 700), (1920, 1080))
  tab.resize(width, height)

  // This goes from the ending to the hare on the ice, on the shore, and then to the wolf.
  for _ in 0..4 {
    pressed = tab.bounding_box("Undo")
    tab.click("Undo")
    undo = tab.bounding_box("Undo")
    expect tab.bounding_boxes(css("button")).all(box => box == undo or not box.overlaps(pressed))
    wait(1s)
  }
}

// Whether a word's trail is in its traveler's full color, between its last two slabs.
fn stands_out(tab: BrowserTab, place: Int) -> Bool {
  moves = first_routes.moves
  traveler = moves[place].traveler
  hops = hops_of(first_routes).filter(hop => hop.traveler == traveler)
  points = trail_points(layout_of(tab), first_routes, traveler, hops)
  end = moves[..place + 1].filter(it => it.traveler == traveler).sum(it => Int(it.path.size))
  TestColor { r, g, b, .. } = color_at(tab, points[end - 1].toward(points[end], 0.5))
  (r, g, b) == trail_color(traveler)
}

fn marked_words(tab: BrowserTab, count: Int) -> List<Text> {
  List
    .filled_by(count, place => place)
    .filter(place => stands_out(tab, place))
    .map(place => first_bridge.word(first_routes.moves[place].path))
}

test "the question marks just the stretches of trail that will go, until it's answered" {
  set_time_limit(120s)
  tab = open_game_after(8)
  (picked, marked) = each<(Text, List<Text>)>(
    ("Bear’s ALTAR", ["ALTAR", "WEASEL"]),
    ("Fox’s CARAVAN", ["CARAVAN", "GEAR"]),
  )

  pick(tab, picked)
  expect marked_words(tab, 8) == marked
  tab.press("escape")
  expect marked_words(tab, 8) == []
}

test "at the ending, and in the middle of Watch, only the marked words stand out" {
  set_time_limit(120s)
  tab = open_game_after(12)
  if each(false, true) { tab.click("Watch") }
  pick(tab, "Hare’s FOLD")
  expect marked_words(tab, 12) == ["FOLD", "ARM"]
}

test "Watch shows a traveler who was called back onto the ice going last" {
  set_time_limit(120s)
  tab = open_game_after(12)
  call_back(tab, "Bear’s ALTAR")
  drag(tab, altar)
  tab.click("Watch")
  var order = List<Traveler>()
  for _ in 0..14 { order += bold_trails(tab).filter(it => not order.has(it)) }
  expect order == [:reindeer, :fox, :wolf, :hare, :bear]
}

// Whether the trail's last stretch is on the canvas, and stops at that traveler's feet.
fn ends_at_its_traveler(tab: BrowserTab, crossing: Crossing, traveler: Traveler) -> Bool {
  layout = layout_of(tab)
  hops = hops_of(crossing).filter(hop => hop.traveler == traveler)
  [.., before, end] = trail_points(layout, crossing, traveler, hops) else return false
  foot = far_berth(layout, crossing, traveler) else return false
  (end - foot).length() < 0.4 * layout.radius and [0.3, 0.4, 0.5].any(share => {
    TestColor { r, g, b, .. } = color_at(tab, before.toward(end, share))
    (r, g, b) == trail_color(traveler)
  })
}

test "each trail ends at its own traveler, after Watch and after a call back too" {
  set_time_limit(120s)
  tab = open_game_after(12)
  tab.set_frame_rate(4)
  (width, height) = each((1280, 800), (375, 667))
  tab.resize(width, height)
  var crossing = copy first_routes
  expect Traveler.all.all(it => ends_at_its_traveler(tab, crossing, it))

  call_back(tab, "Bear’s ALTAR")
  drag(tab, altar)
  crossing = go_back(crossing, :call_back(6))
  crossing.walk(move(:bear, altar))
  settle()
  expect Traveler.all.all(it => ends_at_its_traveler(tab, crossing, it))

  tab.click("Watch")
  wait(13s)
  expect Traveler.all.all(it => ends_at_its_traveler(tab, crossing, it))
}
