import random
import ./play { Play }
import ./samples { after, coats, first_bridge, first_routes, hot, move, stand }

fn reloaded(play: Play) -> Play {
  Play(play.crossing, ways_back: play.history.to_save(play.crossing))
}

// Walks the next built-in word of whoever's turn it is.
fn walk_on(edit play: Play) {
  traveler = play.draft()?.traveler else return
  next = first_routes.moves.first_where(
    it => it.traveler == traveler and not play.crossing.moves.has(it)
  )
  for slab in next?.path else [] { expect play.press(slab) }
  expect play.walk()
}

// The model keeps the whole game from before each change.
data Change { before: Crossing, is_way_back: Bool }

test "Undo goes back through every change as far as 20 ways back, and then by words" (seed: Int) {
  var play = Play(Crossing(first_bridge)), rng = random.new(seed), changes = List<Change>()
  for step in 0..300 {
    before = copy play.crossing
    if step >= 170 or rng.chance(0.1) {
      by_word = replay(before.bridge, before.moves.first_items(max(before.moves.size - 1, 0)))
      expected = changes.pop()?.before else by_word
      expect play.can_undo() == (expected != before)
      expect play.undo() == (expected != before) and play.crossing == expected
    } else if before.is_complete() or (before.moves.size > 0 and rng.chance(0.3)) {
      place = rng.below(before.moves.size)
      play.go_back(if rng.chance(0.8) { :call_back(place) } else { :take_back(place) })
      changes.push(Change { before, is_way_back: true })
      while changes.count(it => it.is_way_back) > 20 { _ = changes.remove(0) }
    } else {
      walk_on(edit play)
      changes.push(Change { before, is_way_back: false })
    }

    if rng.chance(0.1) { play = reloaded(play) }
  }
}

test "a save holds only the words that a way back lost, and the order that they all had" {
  var play = Play(after([move(:bear, stand), move(:wolf, coats), move(:fox, hot)]))
  play.go_back(:call_back(0))
  expect play.history.to_save(play.crossing)
    == [SavedWayBack { kept: 2, lost: [move(:bear, stand)], order: [2, 0, 1] }]
}

test "a damaged way back is forgotten with those before it, and the later ones stay" {
  var play = Play(first_routes)
  for _ in 0..3 { play.go_back(:call_back(0)) }
  var saved = play.history.to_save(play.crossing)
  match each(0..6) {
    0 => saved[1].kept = 99
    1 => saved[1].kept = -1
    2 => saved[1].order[0] = 99
    3 => saved[1].order.swap(0, 1)
    4 => _ = saved[1].order.pop()
    else => saved[1].lost[0].path[0] = 42
  }

  expect History.from_save(saved, play.crossing).ways_back == play.history.ways_back[2..]
}

test "any saved ways back can be opened, saved again and undone" (saved: List<SavedWayBack>) {
  var play = reloaded(Play(first_routes, ways_back: saved))
  expect play.crossing == first_routes
  while play.can_undo() { expect play.undo() }
}
