// Hints. Each comes from a whole crossing that has been walked under the rules, so following them
// gets everyone over.
import ./atlas { Atlas }
import ./crossing { Crossing, Move, replay }
import ./party { Traveler }
import ./planner
import ./puzzle { Puzzle }

// `plan` keeps the first `kept` of the player's moves, and the rest have to be taken back.
pub data Advice { kept: Size, plan: Crossing }

// `last_plan` is tried before anything new, so that one hint doesn't contradict the one before it.
// If the choice of traveler is open, the plan goes on with `next`.
pub fn advise(
  puzzle: Puzzle,
  atlas: Atlas,
  crossing: Crossing,
  last_plan: [Move],
  next: Traveler,
) -> Advice {
  claim result.plan.is_complete() and result.plan.bridge == puzzle.bridge()
  claim result.kept <= crossing.moves.size
  claim result.plan.moves.starts_with(crossing.moves[..result.kept])

  for kept in reverse 0..=crossing.moves.size {
    start = replay(puzzle.bridge(), crossing.moves[..kept])
    found = finish(start, last_plan, next)
      else finish(start, puzzle.solution.moves, next)
      else finish(start, unwalked_routes(atlas, start), next)
    if found is some(plan) and start.moves.size == kept { return Advice { kept, plan } }
  }

  Advice { kept: 0, plan: puzzle.solution }
}

fn unwalked_routes(atlas: Atlas, start: Crossing) -> List<Move> {
  start.moves + (planner.find_routes(atlas, start) else [])
}

// The whole crossing, if what's left of these routes gets everyone over from here.
fn finish(start: Crossing, routes: [Move], next: Traveler) -> Crossing? {
  claim if result is some(plan) {
    plan.is_complete() and plan.bridge == start.bridge and plan.moves.starts_with(start.moves)
  }

  var plan = start
  for move in moves_left(start, routes, next) {
    plan.walk(move) catch _ { return none }
  }

  if plan.is_complete() { plan } else { none }
}

// Whoever is on the ice goes first, and then `next`.
fn moves_left(start: Crossing, routes: [Move], next: Traveler) -> List<Move> {
  routes
    .filter(move => not start.is_across(move.traveler) and not start.moves.has(move))
    .sorted_by(move => (start.is_waiting(move.traveler), move.traveler != next))
}
