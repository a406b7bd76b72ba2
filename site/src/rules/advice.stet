// Hints. Each comes from a whole crossing that has been walked under the rules, so following them
// gets everyone over.
import ./atlas { Atlas }
import ./bridge { Bridge }
import ./crossing {
  Crossing, Move, allows_next, carries_on, ends_ashore, gets_all_over, is_walkable_word,
  keeps_rules, lands_once, replay, wear,
}
import ./party { Traveler }
import ./planner { Patience }
import ./puzzle { Puzzle }
import ./way_back { WayBack, go_back, words_lost }

part proofs/reordering

// `plan` goes on from the player's words, once they've gone back if they have to.
pub data Advice { way_back: WayBack?, plan: Crossing }

// `last_plan` is tried before anything new, so that one hint doesn't contradict the one before it.
// If the choice of traveler is open, the plan goes on with `next`.
pub fn advise(
  puzzle: Puzzle,
  atlas: Atlas,
  crossing: Crossing,
  last_plan: [Move],
  next: Traveler,
) -> Advice {
  proved require crossing.bridge == puzzle.bridge()
  claim result.plan.is_complete() and result.plan.bridge == puzzle.bridge()
  claim if result.way_back is some(way) {
    way.fits(crossing) and result.plan.moves.starts_with(way.keeps(crossing))
  } else {
    result.plan.moves.starts_with(crossing.moves)
  }

  // No word is given up that followed the last plan, or the routes that the bridge was built from.
  claim every count in 0..=crossing.moves.size {
    if follows(crossing, count, last_plan) or follows(crossing, count, puzzle.solution.moves) {
      if result.way_back is some(way) { way.place() >= count }
    }
  }

  Outset { kept, plan } = keep_first_words(puzzle, atlas, crossing, last_plan, next)
  if kept == crossing.moves.size { return Advice { way_back: none, plan } }

  // Call backs get patience of their own, so that trying them never makes a hint worse.
  var patience = Patience.for_call_backs()
  followed =
    max(count_followed(crossing, last_plan), count_followed(crossing, puzzle.solution.moves))
  for place in call_backs_to_try(crossing, followed, crossing.moves.size - kept) {
    if not patience.allows_a_call_back() { break }
    start = go_back(crossing, :call_back(place))
    if find_plan(puzzle, atlas, start, last_plan, next, edit patience) is some(found) {
      return Advice { way_back: :call_back(place), plan: found }
    }
  }

  Advice { way_back: :take_back(kept), plan }
}

// How many of the first words are from these routes, in whatever order the travelers went.
fn count_followed(crossing: Crossing, routes: [Move]) -> Int {
  claim every count in 0..=crossing.moves.size {
    if follows(crossing, count, routes) { result >= count }
  }

  crossing.moves.find_where(move => not routes.has(move)) else crossing.moves.size
}

// The places from `first` on where a call back loses fewer words than `limit`, best first. One that
// loses just the last words is left out, since taking those back has been tried.
fn call_backs_to_try(crossing: Crossing, first: Int, limit: Int) -> List<Int> {
  claim every place in result { first <= place and 0 <= place < crossing.moves.size }

  losses = List.filled_by(crossing.moves.size, it => Int(words_lost(crossing, :call_back(it)).size))
  List
    .filled_by(losses.size, place => place)
    .filter(place => first <= place and losses[place] < min(limit, losses.size - place))
    .sorted_by(place => (losses[place], -place))
}

// `plan` keeps the first `kept` of the player's moves, and the rest have to be taken back.
pub data Outset { kept: Size, plan: Crossing }

// The best that a hint can do without a call back.
pub fn keep_first_words(
  puzzle: Puzzle,
  atlas: Atlas,
  crossing: Crossing,
  last_plan: [Move],
  next: Traveler,
) -> Outset {
  proved require crossing.bridge == puzzle.bridge()
  claim result.plan.is_complete() and result.plan.bridge == puzzle.bridge()
  claim result.kept <= crossing.moves.size
  claim result.plan.moves.starts_with(crossing.moves[..result.kept])

  // No word is taken back that followed the last plan, or the routes that the bridge was built
  // from.
  claim every count in 0..=crossing.moves.size {
    if follows(crossing, count, last_plan) or follows(crossing, count, puzzle.solution.moves) {
      result.kept >= count
    }
  }

  var patience = Patience()
  for kept in reverse 0..=crossing.moves.size {
    prove keeps_rules(crossing.bridge, crossing.moves[..kept])
    start = replay(puzzle.bridge(), crossing.moves[..kept])
    found = find_plan(puzzle, atlas, start, last_plan, next, edit patience)
    if found is some(plan) and start.moves.size == kept { return Outset { kept, plan } }
  }

  Outset { kept: 0, plan: puzzle.solution }
}

fn find_plan(
  puzzle: Puzzle,
  atlas: Atlas,
  start: Crossing,
  last_plan: [Move],
  next: Traveler,
  edit patience: Patience,
) -> Crossing? {
  finish(start, last_plan, next)
    else finish(start, puzzle.solution.moves, next)
    else finish(start, unwalked_routes(atlas, start, edit patience), next)
}

// Whether the first `count` moves are the start of these routes, and those get everyone over.
pub spec fn follows(crossing: Crossing, count: Int, routes: [Move]) -> Bool {
  gets_all_over(crossing.bridge, routes) and routes.starts_with(crossing.moves.first_items(count))
}

fn unwalked_routes(atlas: Atlas, start: Crossing, edit patience: Patience) -> List<Move> {
  start.moves + (planner.find_routes(atlas, start, edit patience) else [])
}

// The whole crossing, if what's left of these routes gets everyone over from here.
fn finish(start: Crossing, routes: [Move], next: Traveler) -> Crossing? {
  claim if result is some(plan) {
    plan.is_complete() and plan.bridge == start.bridge and plan.moves.starts_with(start.moves)
  }

  spec is_on_course = gets_all_over(start.bridge, routes) and routes.starts_with(start.moves)
  claim if is_on_course { result is not none }

  var plan = start
  left = moves_left(start, routes, next)
  for move in left {
    proof if is_on_course { allows_next(plan, start.moves + left) }
    plan.walk(move) catch _ { return none }
  }

  if plan.is_complete() { plan } else { none }
}

fn moves_left(start: Crossing, routes: [Move], next: Traveler) -> List<Move> {
  spec is_on_course = gets_all_over(start.bridge, routes) and routes.starts_with(start.moves)
  claim if is_on_course { gets_all_over(start.bridge, start.moves + result) }

  proof if is_on_course { rest_is_unwalked(start, routes) }
  left = routes
    .filter(move => not start.is_across(move.traveler) and not start.moves.has(move))
    .sorted_by(move => turn(start, next, move.traveler))
  proof if is_on_course {
    sorted_rest_is_in_turn(start, next, routes, left)
    any_order_works(start, next, routes, start.moves + left)
  }

  left
}

// Whoever is on the ice goes first, and then `next`.
fn turn(start: Crossing, next: Traveler, traveler: Traveler) -> Int {
  if not start.is_waiting(traveler) { 0 } else if traveler == next { 1 } else { 2 }
}
