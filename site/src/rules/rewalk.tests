import random
import ./atlas { Atlas }
import ./draft { next_slabs }
import ./play { Play }
import ./samples {
  after, coats, cot, end, first_bridge, first_puzzle, first_routes, hot, move, stand,
}

const hot_end: List<Move> = [move(:fox, hot), move(:fox, end)]

test "the rest of a route is offered only to a traveler who has kept to its slabs" {
  expect rest_of_route(after([]), :fox, hot_end) == Rewalk { words: hot_end, stopped_by: none }
  expect rest_of_route(after(hot_end[..1]), :fox, hot_end)?.words == [move(:fox, end)]

  // COT ends where HOT does, so END could be walked from there.
  expect rest_of_route(after([move(:fox, cot)]), :fox, hot_end) is none
  expect rest_of_route(after(hot_end[..1]), :fox, hot_end[..1]) is none
  expect rest_of_route(after([]), :fox, []) is none
}

test "a route stops before a word that has been spent, or whose ice is too thin" {
  end_spent = after([move(:hare, cot), move(:hare, end)])
  expect rest_of_route(end_spent, :fox, hot_end)
    == Rewalk { words: hot_end[..1], stopped_by: Stop { word: hot_end[1], is_spent: true } }

  // STAND leaves its D with just enough for the bear, unless the hare has been there too.
  route: List<Move> = [move(:bear, hot), move(:bear, end)]
  expect rest_of_route(after([move(:reindeer, stand)]), :bear, route)?.words == route

  // If the hare went by END and not by AND, it's spent as well as too thin.
  (hares, is_spent) = each<(List<Int>, Bool)>(([6, 8, 10], false), (end, true))
  expect rest_of_route(
    after([move(:hare, cot), move(:hare, hares), move(:reindeer, stand)]),
    :bear,
    route,
  ) == Rewalk { words: route[..1], stopped_by: Stop { word: route[1], is_spent } }

  expect rest_of_route(after([move(:hare, stand)]), :fox, [move(:fox, stand)]) is none
  expect rest_of_route(after([move(:bear, stand)]), :reindeer, [move(:reindeer, coats)]) is none
}

fn walk_path(edit play: Play, path: [Int]) {
  for slab in path { expect play.press(slab) }
  expect play.walk()
}

test "an old route is forgotten with its call back, when that's the oldest of 20" {
  var play = Play(first_routes)
  play.go_back(:call_back(0))
  for count in 1..=20 {
    play.go_back(:call_back(6))
    expect play.draft()?.traveler == :hare
    walk_path(edit play, first_routes.moves[9].path)
    expect play.walk_again()
    expect play.rewalk()?.words == (if count < 20 { first_routes.moves[..3] } else { none })
  }
}

test "Walk again is hidden by a letter or a hint, and not by any other notice" {
  var play = Play(first_routes)
  for _ in 0..2 { play.go_back(:call_back(0)) }
  play.choose(:reindeer)
  way = each(0..5)
  match way {
    0 => play.type_letter('C')
    1 => play.type_letter('Z')
    2 => expect play.hint(first_puzzle, Atlas(first_bridge))
    3 => expect not play.press(42)
    else => play.choose(:bear)
  }

  before = copy play
  expect play.walk_again() == (way >= 3)
  if way < 3 { expect play == before } else { expect play.notice is none }
}

// The model keeps the whole game from both sides of each change, and follows README.md.
data Change { before: Crossing, after: Crossing, is_way_back: Bool }

fn modeled_rewalk(changes: [Change], now: Crossing, traveler: Traveler) -> List<Move> {
  latest = changes.find_last_where(it => {
    it.is_way_back and it.after.words_of(traveler).size < it.before.words_of(traveler).size
  }) else return []

  if latest == changes.size - 1 { return [] }
  var rest = changes[latest].before.moves.filter(it => it.traveler == traveler)
  for own in now.moves.filter(it => it.traveler == traveler) {
    if rest.is_empty() or rest.remove(0) != own { return [] }
  }

  var tried = now
  for word in rest {
    tried.walk(word) catch _ { break }
  }

  tried.moves[now.moves.size..]
}

// Wanders from slab to slab, and walks the first word that turns up.
fn walk_any_word(edit play: Play, edit rng: random.Rng) -> Bool {
  for _ in 0..100 {
    draft = play.draft() else return false
    slabs = next_slabs(play.crossing, draft)
    if slabs.is_empty() or draft.path.size >= 4 {
      play.clear()
    } else if play.press(slabs[rng.below(slabs.size)]) and play.walk() {
      return true
    }
  }

  play.clear()
  false
}

test "the rewalk is what the model says, through any words, ways back, Undos and reloads" (
  seed: Int,
) {
  var play = Play(first_routes), rng = random.new(seed), changes = List<Change>()
  for _ in 0..120 {
    play.choose(Traveler.all[rng.below(5)])
    before = copy play.crossing
    expected = if play.draft() is some(draft) {
      modeled_rewalk(changes, before, draft.traveler)
    } else {
      []
    }

    expect (play.rewalk()?.words else []) == expected

    if rng.chance(0.5) and play.walk_again() {
      expect play.crossing.moves == before.moves + expected
      for count in before.moves.size..play.crossing.moves.size {
        changes.push(Change {
          before: replay(before.bridge, play.crossing.moves[..count]),
          after: replay(before.bridge, play.crossing.moves[..count + 1]),
          is_way_back: false,
        })
      }
    } else if rng.chance(0.2) and changes.pop() is some(last) {
      expect play.undo() and play.crossing == last.before
    } else if before.moves.size > 0 and rng.chance(0.5) {
      place = rng.below(before.moves.size)
      play.go_back(if rng.chance(0.9) { :call_back(place) } else { :take_back(place) })
      changes.push(Change { before, after: play.crossing, is_way_back: true })
      while changes.count(it => it.is_way_back) > 20 { _ = changes.remove(0) }
    } else if walk_any_word(edit play, edit rng) {
      changes.push(Change { before, after: play.crossing, is_way_back: false })
    }

    if rng.chance(0.1) {
      play = Play(play.crossing, ways_back: play.history.to_save(play.crossing))
    }
  }
}
