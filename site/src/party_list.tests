import test_tabs { TestColor, css }
import ./player {
  altar, chosen, color_at, drag, grit, layout_of, look_of, open_game, prompt, routes, settle, tap,
  word,
}
import ./scene/point { Point }
import ./scene/shores { near_berth }

with test_tabs

test "the list shows each traveler's weight, whereabouts and words" {
  tab = open_game()
  drag(tab, grit)
  drag(tab, altar)
  tab.click(css(".fox"))
  drag(tab, [1, 7, 6])
  expect tab.texts(css(".name")) == ["Hare", "Fox", "Wolf", "Reindeer", "Bear"]
  expect tab.texts(css(".weight")) == ["weighs 1", "weighs 2", "weighs 3", "weighs 4", "weighs 5"]
  expect tab.texts(css(".whereabouts")) == ["Waiting", "On the ice", "Waiting", "Waiting", "Across"]
  expect routes(tab).fox == "CAR" and routes(tab).bear == "GRIT · ALTAR"
}

test "a lighter traveler can use thinner ice" {
  tab = open_game()
  tab.click(css(".reindeer"))
  expect look_of(tab, 16) == :ice and look_of(tab, 20) == :dim
  tap(tab, [1, 6, 11, 16])
  tab.click(css(".hare"))
  expect word(tab) == "CRAE" and look_of(tab, 20) == :ice

  // The word is cut short where it wouldn't hold a heavier one.
  tab.click(css(".bear"))
  expect word(tab) == "CRA"
}

test "nobody else can go while someone is on the ice, and nobody goes twice" {
  tab = open_game()
  drag(tab, grit)
  tab.click(css(".hare"))
  expect prompt(tab) == "Bear has to get across first, or go back by Undo or Call back."
  drag(tab, altar)
  tab.click(css(".bear"))
  expect prompt(tab) == "Bear is already across."
  expect chosen(tab) == "Reindeer"
}

test "taking back a traveler's first word leaves them chosen" {
  tab = open_game()
  drag(tab, grit)
  drag(tab, altar)
  tab.click(css(".fox"))
  tab.click("Undo")
  tab.click("Undo")
  expect chosen(tab) == "Bear"
}

const fox_fur = TestColor { r: 245, g: 132, b: 54, a: 255 }

test "a traveler can be chosen on the shore, and is drawn on the side that they're on" {
  tab = open_game()
  layout = layout_of(tab)
  near = near_berth(layout, :fox).raised(0.8 * layout.radius)

  // ALTAR ends level with the top place on the far shore, where the hare stands on this one.
  far = Point { x: layout.width - near.x, y: near_berth(layout, :hare).y - 0.8 * layout.radius }
  expect color_at(tab, near) == fox_fur and color_at(tab, far) != fox_fur
  tab.point_at(css("canvas"), near.x, near.y)
  tab.pointer_down()
  tab.pointer_up()
  drag(tab, grit)
  drag(tab, altar)
  expect player.whereabouts(tab).fox == "Across"
  settle()
  expect color_at(tab, near) != fox_fur and color_at(tab, far) == fox_fur
}
