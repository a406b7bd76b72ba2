// How much of a traveler's old route can be walked again.
import ./crossing { Crossing, Move, Refusal, replay }
import ./party { Traveler }

// Others may have spent a word or thinned the ice since. `stopped_by` is then why the rules refuse
// the word after these.
pub data Rewalk { words: List<Move>, stopped_by: Refusal? }

// It's none if the traveler has left the route, or can't walk another word of it.
pub fn rest_of_route(crossing: Crossing, traveler: Traveler, route: [Move]) -> Rewalk? {
  walked = crossing.route_of(traveler)
  if walked.size >= route.size or not route.starts_with(walked) { return none }
  rest = route[walked.size..]
  reached = replay(crossing.bridge, crossing.moves + rest)
  count = reached.moves.size - crossing.moves.size
  if count == 0 { return none }
  Rewalk {
    words: rest[..count],
    stopped_by: if rest.get(count) is some(next) { reached.refusal(next) } else { none },
  }
}
