// Hints. Each comes from a whole crossing that has been walked under the rules, so following them
// gets everyone over.
import ./atlas { Atlas }
import ./bridge { Bridge }
import ./crossing {
  Crossing, Move, allows_next, carries_on, ends_ashore, gets_all_over, is_walkable_word,
  keeps_rules, lands_once, replay, wear,
}
import ./party { Traveler }
import ./planner { Patience }
import ./puzzle { Puzzle }

part proofs/reordering

// `plan` keeps the first `kept` of the player's moves, and the rest have to be taken back.
pub data Advice { kept: Size, plan: Crossing }

// `last_plan` is tried before anything new, so that one hint doesn't contradict the one before it.
// If the choice of traveler is open, the plan goes on with `next`.
pub fn advise(
  puzzle: Puzzle,
  atlas: Atlas,
  crossing: Crossing,
  last_plan: [Move],
  next: Traveler,
) -> Advice {
  proved require crossing.bridge == puzzle.bridge()
  claim result.plan.is_complete() and result.plan.bridge == puzzle.bridge()
  claim result.kept <= crossing.moves.size
  claim result.plan.moves.starts_with(crossing.moves[..result.kept])

  // No word is taken back that followed the last plan, or the routes that the bridge was built
  // from.
  claim every count in 0..=crossing.moves.size {
    if follows(crossing, count, last_plan) or follows(crossing, count, puzzle.solution.moves) {
      result.kept >= count
    }
  }

  var patience = Patience()
  for kept in reverse 0..=crossing.moves.size {
    prove keeps_rules(crossing.bridge, crossing.moves[..kept])
    start = replay(puzzle.bridge(), crossing.moves[..kept])
    found = finish(start, last_plan, next)
      else finish(start, puzzle.solution.moves, next)
      else finish(start, unwalked_routes(atlas, start, edit patience), next)
    if found is some(plan) and start.moves.size == kept { return Advice { kept, plan } }
  }

  Advice { kept: 0, plan: puzzle.solution }
}

// Whether the first `count` moves are the start of these routes, and those get everyone over.
pub spec fn follows(crossing: Crossing, count: Int, routes: [Move]) -> Bool {
  gets_all_over(crossing.bridge, routes) and routes.starts_with(crossing.moves.first_items(count))
}

fn unwalked_routes(atlas: Atlas, start: Crossing, edit patience: Patience) -> List<Move> {
  start.moves + (planner.find_routes(atlas, start, edit patience) else [])
}

// The whole crossing, if what's left of these routes gets everyone over from here.
fn finish(start: Crossing, routes: [Move], next: Traveler) -> Crossing? {
  claim if result is some(plan) {
    plan.is_complete() and plan.bridge == start.bridge and plan.moves.starts_with(start.moves)
  }

  spec is_on_course = gets_all_over(start.bridge, routes) and routes.starts_with(start.moves)
  claim if is_on_course { result is not none }

  var plan = start
  left = moves_left(start, routes, next)
  for move in left {
    proof if is_on_course { allows_next(plan, start.moves + left) }
    plan.walk(move) catch _ { return none }
  }

  if plan.is_complete() { plan } else { none }
}

fn moves_left(start: Crossing, routes: [Move], next: Traveler) -> List<Move> {
  spec is_on_course = gets_all_over(start.bridge, routes) and routes.starts_with(start.moves)
  claim if is_on_course { gets_all_over(start.bridge, start.moves + result) }

  proof if is_on_course { rest_is_unwalked(start, routes) }
  left = routes
    .filter(move => not start.is_across(move.traveler) and not start.moves.has(move))
    .sorted_by(move => turn(start, next, move.traveler))
  proof if is_on_course {
    sorted_rest_is_in_turn(start, next, routes, left)
    any_order_works(start, next, routes, start.moves + left)
  }

  left
}

// Whoever is on the ice goes first, and then `next`.
fn turn(start: Crossing, next: Traveler, traveler: Traveler) -> Int {
  if not start.is_waiting(traveler) { 0 } else if traveler == next { 1 } else { 2 }
}
