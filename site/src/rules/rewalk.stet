// How much of a traveler's old route can be walked again.
import ./crossing { Crossing, Move, allows_next, keeps_rules, replay }
import ./party { Traveler }

pub data Rewalk { words: List<Move>, stopped_by: Stop? }

// A word of the old route that others have since spent, or else whose ice they've left too thin.
pub data Stop { word: Move, is_spent: Bool }

// It's none if the traveler has left the route, or can't walk another word of it.
pub fn rest_of_route(crossing: Crossing, traveler: Traveler, route: [Move]) -> Rewalk? {
  spec own = crossing.moves.filter(move => move.traveler == traveler)
  claim (result is not none)
    == (route.starts_with(own) and route.get(own.size) is some(next) and crossing.allows(next))

  // The words are the route's next ones, and only stop short at one that the rules refuse.
  claim if result is some(Rewalk { words, stopped_by }) {
    words.size > 0
      and route.starts_with(own + words)
      and keeps_rules(crossing.bridge, crossing.moves + words)
      and (stopped_by is none) == (own + words == route)
      and if route.get(own.size + words.size) is some(next) {
        not keeps_rules(crossing.bridge, crossing.moves + words + [next])
      }
  }

  // The word that stops them is the route's next, and is called spent just when it is.
  claim if result is some(Rewalk { words, stopped_by: some(stop) }) {
    route.get(own.size + words.size) == stop.word
      and stop.is_spent == any move in crossing.moves + words {
        crossing.bridge.letters(move.path) == crossing.bridge.letters(stop.word.path)
      }
  }

  walked = crossing.route_of(traveler)
  if walked.size >= route.size or not route.starts_with(walked) { return none }
  rest = route[walked.size..]
  reached = replay(crossing.bridge, crossing.moves + rest)
  count = reached.moves.size - crossing.moves.size
  proof goes_on_from(crossing, rest, reached)
  if count == 0 { return none }
  prove reached.moves == crossing.moves + rest[..count]
  proof if count < rest.size { allows_what_keeps_rules(reached, rest[count]) }
  word = rest.get(count) else return Rewalk { words: rest, stopped_by: none }
  is_spent = reached.is_spent(crossing.bridge.letters(word.path))
  Rewalk { words: rest[..count], stopped_by: Stop { word, is_spent } }
}

// Replaying loses none of the words so far, and walks the next one just if the rules allow it.
proof fn goes_on_from(crossing: Crossing, rest: [Move], reached: Crossing) {
  require rest.size > 0 and reached.bridge == crossing.bridge
  require (crossing.moves + rest).starts_with(reached.moves)
  require if (crossing.moves + rest).get(reached.moves.size) is some(next) {
    not reached.allows(next)
  }

  claim reached.moves.size >= crossing.moves.size
  claim (reached.moves.size > crossing.moves.size) == crossing.allows(rest[0])

  if reached.moves.size < crossing.moves.size {
    allows_next(reached, crossing.moves)
  } else if reached.moves.size > crossing.moves.size {
    allows_next(crossing, reached.moves)
  }
}

proof fn allows_what_keeps_rules(crossing: Crossing, next: Move) {
  claim if keeps_rules(crossing.bridge, crossing.moves + [next]) { crossing.allows(next) }
}
