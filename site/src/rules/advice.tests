import random { Rng }
import /slow/grading { grades }
import /slow/solver { outlook }
import ./atlas { first_slabs }
import ./dictionary
import ./puzzle { BridgeName, build }
import ./strait { Strait }
import ./way_back { words_lost }

// Walks up to `count` words at random, lightest traveler first, as a careless player might.
fn wander(atlas: Atlas, edit crossing: Crossing, count: Int, edit rng: Rng) {
  for _ in 0..count {
    traveler = Traveler.all.first_where(it => crossing.may_move(it)) else return
    open_words = atlas.open_words(crossing, traveler)
    choices = first_slabs(crossing, traveler).flat_map(slab => open_words[slab])
    word = rng.sample(choices, 4).max_by(it => it.end()) else return
    crossing.walk(Move { traveler, path: word.path }) catch e { panic("an open word was refused") }
  }
}

test "after any start, following the hints gets everyone over, and only goes back once" {
  name = BridgeName { strait: each(Strait.all), number: each(1..=3) }
  puzzle = build(name)
  atlas = Atlas(puzzle.bridge())
  var crossing = Crossing(puzzle.bridge()), rng = random.new(name.number)
  wander(atlas, edit crossing, each(0, 2, 7, 20), edit rng)

  var advice = advise(puzzle, atlas, crossing, [], :bear)
  if advice.way_back is some(way) { crossing = go_back(crossing, way) }
  while not crossing.is_complete() {
    advice = advise(puzzle, atlas, crossing, advice.plan.moves, :wolf)
    expect advice.way_back is none
    crossing.walk(advice.plan.moves[crossing.moves.size])
  }
}

test "the first hint is an everyday word, for whoever the player has chosen" {
  puzzle = build(BridgeName { strait: :jaws, number: 1 })
  next = each(Traveler.all)
  advice = advise(puzzle, Atlas(puzzle.bridge()), Crossing(puzzle.bridge()), [], next)
  expect advice.plan.moves[0].traveler == next
  expect dictionary.is_everyday(puzzle.bridge().letters(advice.plan.moves[0].path))
}

test "a player's own first word isn't taken back where there's ice to spare" {
  puzzle = build(BridgeName { strait: :sound, number: each(1..=10) })
  atlas = Atlas(puzzle.bridge())
  var crossing = Crossing(puzzle.bridge()), rng = random.new(1)
  wander(atlas, edit crossing, 1, edit rng)
  expect crossing.moves.size == 1 and advise(puzzle, atlas, crossing, [], :bear).way_back is none
}

// The proof only covers the order in which the builder laid the routes, which a player can't know.
test "a player on the built-in routes isn't sent back, whatever order the travelers go in" {
  puzzle = build(BridgeName { strait: each(Strait.all), number: each(1..=10) })
  atlas = Atlas(puzzle.bridge())
  var crossing = Crossing(puzzle.bridge()), rng = random.new(puzzle.par())
  for traveler in rng.sample(Traveler.all, Traveler.all.size) {
    for move in puzzle.solution.moves.filter(it => it.traveler == traveler) {
      advice = advise(puzzle, atlas, crossing, [], traveler)
      expect advice.way_back is none and advice.plan.moves[crossing.moves.size] == move
      crossing.walk(move)
    }
  }
}

test "the same game gets the same hint when it's asked for again" {
  puzzle = build(BridgeName { strait: :jaws, number: each(1..=4) })
  atlas = Atlas(puzzle.bridge())
  var crossing = Crossing(puzzle.bridge()), rng = random.new(1)
  wander(atlas, edit crossing, each(5, 12), edit rng)
  advice = advise(puzzle, atlas, crossing, [], :bear)
  expect advise(puzzle, atlas, crossing, each<List<Move>>([], advice.plan.moves), :bear) == advice
}

// The search may miss, as slow/hint_misses.stet measures, but seldom enough that it doesn't here.
test "in random games, hints take back just the words that a slow solver says have to go" {
  set_time_limit(120s)
  found = grades(BridgeName { strait: each(Strait.all), number: each(1..=8) })
  expect found.filter(grade => grade is :missed | :went_too_far) == []
}

// The model tries every way back, in the order that breaks ties, and asks the solver about each.
test "a hint goes back the way that loses fewest words, and then by taking back, and then latest" {
  set_time_limit(120s)
  var call_backs = 0
  for number in 1..=20 {
    puzzle = build(BridgeName { strait: :sound, number })
    atlas = Atlas(puzzle.bridge())
    var crossing = Crossing(puzzle.bridge()), rng = random.new(number)
    wander(atlas, edit crossing, 10 + number % 5, edit rng)
    way = advise(puzzle, atlas, crossing, [], :bear).way_back else continue
    places = List.filled_by(crossing.moves.size, place => place).reversed()
    ways = places.map(it => WayBack.take_back(it)) + places.map(it => WayBack.call_back(it))
    best = ways
      .sorted_by(it => words_lost(crossing, it).size)
      .first_where(it => outlook(atlas, go_back(crossing, it)) == :crossable)

    expect way == best
    if way is :call_back(_) { call_backs += 1 }
  }

  expect call_backs >= 3
}

// On each of these bridges, calling back one of those words would sometimes lose fewer.
test "words from the built-in routes or the last plan aren't called back, in any order of travelers" {
  set_time_limit(120s)
  puzzle = build(BridgeName { strait: :sound, number: each(14, 16, 21, 40, 50) })
  atlas = Atlas(puzzle.bridge())
  var rng = random.new(puzzle.par()), opening = Crossing(puzzle.bridge())
  wander(atlas, edit opening, 1, edit rng)
  last_plan = advise(puzzle, atlas, opening, [], :bear).plan.moves
  routes = if each(false, true) { last_plan } else { puzzle.solution.moves }
  followed = [Traveler.bear, :reindeer].flat_map(it => routes.filter(move => move.traveler == it))
  var crossing = replay(puzzle.bridge(), followed)
  wander(atlas, edit crossing, 20, edit rng)
  expect advise(puzzle, atlas, crossing, last_plan, :bear).plan.moves.starts_with(followed)
}
