// Plays random games, and holds each hint up against the solver.
import random
import /site/src/rules/advice { advise, keep_first_words }
import /site/src/rules/atlas { Atlas, first_slabs }
import /site/src/rules/crossing { Crossing, Move, replay }
import /site/src/rules/party { Traveler }
import /site/src/rules/puzzle { BridgeName, Puzzle, build }
import /site/src/rules/way_back { go_back, words_lost }
import ./solver { outlook }

// What the solver makes of a hint's first search, which leaves out call backs. Only `went_on` takes
// nothing back.
pub type Grade = went_on | was_right | missed | went_too_far | unsettled

// Each word is the one that gets furthest, of four that are drawn at random. The game stops short
// of a word that would strand someone, since no search is needed after that.
fn random_game(atlas: Atlas, seed: Int) -> List<Move> {
  var crossing = Crossing(atlas.bridge), rng = random.new(seed)
  loop {
    traveler = rng.choice(Traveler.all.filter(it => crossing.may_move(it))) else break
    open_words = atlas.open_words(crossing, traveler)
    choices = first_slabs(crossing, traveler).flat_map(slab => open_words[slab])
    word = rng.sample(choices, 4).max_by(it => it.end()) else panic("nobody is stranded")
    crossing.walk(Move { traveler, path: word.path }) catch _ { panic("an open word was refused") }
    if crossing.is_complete() or Traveler.all.any(it => atlas.is_stranded(crossing, it)) { break }
  }

  crossing.moves[..crossing.moves.size - 1]
}

// How many of the words a first hint would keep, if it couldn't call anyone back.
fn first_words_kept(puzzle: Puzzle, atlas: Atlas, game: Crossing) -> Int {
  proved require game.bridge == puzzle.bridge()

  keep_first_words(puzzle, atlas, game, [], :bear).way_back?.place() else game.moves.size
}

// Grades the hint that would be given after each word of a random game, if it were the first.
pub fn grades(name: BridgeName) -> List<Grade> {
  puzzle = build(name)
  atlas = Atlas(puzzle.bridge())
  moves = random_game(atlas, name.number)
  games = List.filled_by(moves.size + 1, count => replay(atlas.bridge, moves[..count]))
  kept = games.map(game => first_words_kept(puzzle, atlas, game))

  // The first `good` words can all be kept, and the first `bad` can't.
  var good = kept.max() else 0, bad = games.size
  if outlook(atlas, games[good]) == :hopeless { panic("the solver ruled out a hint's crossing") }
  for count in good + 1..games.size {
    match outlook(atlas, games[count]) {
      :crossable => good = count
      :unsettled => {}
      :hopeless => {
        bad = count
        break
      }
    }
  }

  List.filled_by(moves.size, i => grade(i + 1, kept[i + 1], good, bad))
}

fn grade(words: Int, kept: Int, good: Int, bad: Int) -> Grade {
  if kept == words { return :went_on }
  if words <= good { return :missed }
  if kept < good { return :went_too_far }
  if kept + 1 == bad { :was_right } else { :unsettled }
}

// How many words a hint would lose without call backs, how many it does, and the fewest that the
// solver finds among the call backs that it passed over.
pub data Loss { before: Int, after: Int, fewest: Int }

// One for each hint that goes back, in the same game that `grades` plays.
pub fn losses(name: BridgeName) -> List<Loss> {
  puzzle = build(name)
  atlas = Atlas(puzzle.bridge())
  moves = random_game(atlas, name.number)
  var found = List<Loss>()
  for count in 1..=moves.size {
    game = replay(atlas.bridge, moves[..count])
    way = advise(puzzle, atlas, game, [], :bear).way_back else continue
    after = Int(words_lost(game, way).size)
    var fewest = after
    for place in 0..count {
      left = go_back(game, :call_back(place))
      lost = count - left.moves.size
      if lost < fewest and lost < count - place and outlook(atlas, left) == :crossable {
        fewest = lost
      }
    }

    before = count - first_words_kept(puzzle, atlas, game)
    found.push(Loss { before, after, fewest })
  }

  found
}
