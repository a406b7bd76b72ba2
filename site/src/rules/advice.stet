// Hints. Each comes from a whole crossing that has been walked under the rules, so following them
// gets everyone over.
import ./atlas { Atlas }
import ./bridge { Bridge }
import ./crossing {
  Crossing, Move, allows_next, carries_on, ends_ashore, gets_all_over, is_walkable_word,
  keeps_rules, lands_later, lands_once, replay, wear,
}
import ./party { Traveler }
import ./planner { Patience }
import ./puzzle { Puzzle }
import ./way_back { WayBack, go_back }

part proofs/reordering

// `plan` goes on from the player's words, once they've gone back if they have to.
pub data Advice { way_back: WayBack?, plan: Crossing }

// A way back that a hint has offered, and the words that the game had then. A hint's plan steers
// the next search, so searching again needn't find the same way.
pub data Offer { moves: List<Move>, way: WayBack }

// It can be offered again if the plan, as it is now, goes on from there, and it gives up no word
// that followed that plan or the built-in routes.
pub spec fn Offer.is_sound(self, puzzle: Puzzle, crossing: Crossing, plan: [Move]) -> Bool {
  @moves == crossing.moves
    and @way.fits(crossing)
    and gets_all_over(crossing.bridge, plan)
    and @way.keeps(crossing).size <= plan.size
    and plan.starts_with(@way.keeps(crossing))
    and not plan.starts_with(@moves[..@way.place() + 1])
    and not puzzle.solution.moves.starts_with(@moves[..@way.place() + 1])
}

// The offer and the plan may both come from a damaged save.
pub fn Offer.stands(self, puzzle: Puzzle, crossing: Crossing, plan: [Move]) -> Bool {
  claim result == @is_sound(puzzle, crossing, plan)

  if @moves != crossing.moves or not @way.fits(crossing) { return false }
  whole = replay(crossing.bridge, plan)
  up_to_loss = @moves[..@way.place() + 1]
  whole.moves == plan
    and whole.is_complete()
    and plan.starts_with(go_back(crossing, @way).moves)
    and not plan.starts_with(up_to_loss)
    and not puzzle.solution.moves.starts_with(up_to_loss)
}

// `last_plan` is tried before anything new, so that one hint doesn't contradict the one before it.
// If the choice of traveler is open, the plan goes on with `next`.
pub fn advise(
  puzzle: Puzzle,
  atlas: Atlas,
  crossing: Crossing,
  last_plan: [Move],
  next: Traveler,
) -> Advice {
  proved require crossing.bridge == puzzle.bridge()
  claim result.plan.is_complete() and result.plan.bridge == puzzle.bridge()
  claim if result.way_back is some(way) {
    Offer { moves: crossing.moves, way }.is_sound(puzzle, crossing, result.plan.moves)
  } else {
    result.plan.moves.starts_with(crossing.moves)
  }

  // A plan that's being followed keeps its next word.
  claim if goes_on_with(crossing, last_plan, next) {
    result.plan.moves.get(crossing.moves.size) == last_plan[crossing.moves.size]
  }

  // No word is given up that followed the last plan, or the routes that the bridge was built from.
  claim every count in 0..=crossing.moves.size {
    if follows(crossing, count, last_plan) or follows(crossing, count, puzzle.solution.moves) {
      if result.way_back is some(way) { way.place() >= count }
    }
  }

  taking_back = keep_first_words(puzzle, atlas, crossing, last_plan, next)
  kept = taking_back.way_back?.place() else return taking_back
  prove gets_all_over(crossing.bridge, puzzle.solution.moves)
  prove not follows(crossing, kept + 1, puzzle.solution.moves)

  // Call backs get patience of their own, so that trying them never makes a hint worse.
  var patience = Patience.for_call_backs()
  followed =
    max(count_followed(crossing, last_plan), count_followed(crossing, puzzle.solution.moves))
  for place in call_backs_to_try(crossing, followed, crossing.moves.size - kept) {
    if not patience.allows_a_call_back() { break }
    start = go_back(crossing, :call_back(place))
    if find_plan(puzzle, atlas, start, last_plan, next, edit patience) is some(found) {
      prove not follows(crossing, place + 1, puzzle.solution.moves)
      prove found.moves[place] == start.moves[place] and not start.moves.has(crossing.moves[place])
      return Advice { way_back: :call_back(place), plan: found }
    }
  }

  taking_back
}

// How many of the first words are from these routes, in whatever order the travelers went.
fn count_followed(crossing: Crossing, routes: [Move]) -> Int {
  claim every count in 0..=crossing.moves.size {
    if follows(crossing, count, routes) { result >= count }
  }

  crossing.moves.find_where(move => not routes.has(move)) else crossing.moves.size
}

// The places from `first` on where a call back loses fewer words than `limit`, best first. One that
// loses just the last words is left out, since taking those back has been tried.
fn call_backs_to_try(crossing: Crossing, first: Int, limit: Int) -> List<Int> {
  claim every place in result { first <= place and 0 <= place < crossing.moves.size }
  claim every place in result { place < WayBack.call_back(place).keeps(crossing).size }

  left =
    List.filled_by(crossing.moves.size, it => Int(go_back(crossing, :call_back(it)).moves.size))
  List
    .filled_by(left.size, place => place)
    .filter(place => first <= place and left[place] > max(left.size - limit, place))
    .sorted_by(place => (-left[place], -place))
}

// Whether this crossing gets everyone over, and starts with the first `count` of the player's
// words.
spec fn finishes_from(plan: Crossing, crossing: Crossing, count: Int) -> Bool {
  plan.is_complete()
    and plan.bridge == crossing.bridge
    and 0 <= count <= crossing.moves.size
    and plan.moves.starts_with(crossing.moves[..count])
}

// Whether it takes back just the words from the first that its plan doesn't have next, if any.
spec fn Advice.only_takes_back(self, crossing: Crossing) -> Bool {
  match @way_back {
    none => finishes_from(@plan, crossing, crossing.moves.size)
    some(:take_back(place)) => place < crossing.moves.size
      and finishes_from(@plan, crossing, place)
      and not @plan.moves.starts_with(crossing.moves[..place + 1])
    some(:call_back(_)) => false
  }
}

// The best that a hint can do without a call back. The game only asks `advise`, and this is public
// so that slow/grading.stet can measure it by itself.
pub fn keep_first_words(
  puzzle: Puzzle,
  atlas: Atlas,
  crossing: Crossing,
  last_plan: [Move],
  next: Traveler,
) -> Advice {
  proved require crossing.bridge == puzzle.bridge()
  claim result.only_takes_back(crossing)
  claim if goes_on_with(crossing, last_plan, next) {
    result.plan.moves.get(crossing.moves.size) == last_plan[crossing.moves.size]
  }

  // No word is taken back that followed the last plan, or the routes that the bridge was built
  // from.
  claim every count in 0..=crossing.moves.size {
    if follows(crossing, count, last_plan) or follows(crossing, count, puzzle.solution.moves) {
      if result.way_back is some(way) { way.place() >= count }
    }
  }

  var patience = Patience()
  for kept in reverse 0..=crossing.moves.size {
    invariant every count in kept + 1..=crossing.moves.size {
      not follows(crossing, count, last_plan)
        and not follows(crossing, count, puzzle.solution.moves)
    }

    prove keeps_rules(crossing.bridge, crossing.moves[..kept])
    start = replay(puzzle.bridge(), crossing.moves[..kept])
    found = find_plan(puzzle, atlas, start, last_plan, next, edit patience)
    if found is some(plan) and start.moves.size == kept {
      return keep_more(plan, crossing, kept, next)
    }
  }

  keep_more(puzzle.solution, crossing, 0, next)
}

// A search from further back may come upon the player's own next words, which then needn't go.
fn keep_more(found: Crossing, crossing: Crossing, kept: Int, next: Traveler) -> Advice {
  proved require finishes_from(found, crossing, kept)
  claim result.only_takes_back(crossing)
  claim if result.way_back is some(way) { way.place() >= kept }
  claim if kept == crossing.moves.size { result.plan == found }

  var plan = found
  for place in kept..crossing.moves.size {
    invariant finishes_from(plan, crossing, place)

    prove keeps_rules(crossing.bridge, crossing.moves[..place + 1])
    start = replay(crossing.bridge, crossing.moves[..place + 1])
    plan = finish(start, plan.moves, next) else return Advice { way_back: :take_back(place), plan }
  }

  Advice { way_back: none, plan }
}

fn find_plan(
  puzzle: Puzzle,
  atlas: Atlas,
  start: Crossing,
  last_plan: [Move],
  next: Traveler,
  edit patience: Patience,
) -> Crossing? {
  finish(start, last_plan, next)
    else finish(start, puzzle.solution.moves, next)
    else finish(start, unwalked_routes(atlas, start, edit patience), next)
}

// Whether the first `count` moves are the start of these routes, and those get everyone over.
pub spec fn follows(crossing: Crossing, count: Int, routes: [Move]) -> Bool {
  gets_all_over(crossing.bridge, routes) and routes.starts_with(crossing.moves.first_items(count))
}

// Whether the whole game follows these routes, and their next word is this traveler's.
pub spec fn goes_on_with(crossing: Crossing, routes: [Move], next: Traveler) -> Bool {
  follows(crossing, crossing.moves.size, routes)
    and routes.get(crossing.moves.size)?.traveler == next
}

fn unwalked_routes(atlas: Atlas, start: Crossing, edit patience: Patience) -> List<Move> {
  start.moves + (planner.find_routes(atlas, start, edit patience) else [])
}

// The whole crossing, if what's left of these routes gets everyone over from here.
fn finish(start: Crossing, routes: [Move], next: Traveler) -> Crossing? {
  claim if result is some(plan) {
    plan.is_complete() and plan.bridge == start.bridge and plan.moves.starts_with(start.moves)
  }

  spec is_on_course = gets_all_over(start.bridge, routes) and routes.starts_with(start.moves)
  claim if is_on_course { result is not none }
  claim if goes_on_with(start, routes, next) and result is some(plan) {
    plan.moves.get(start.moves.size) == routes[start.moves.size]
  }

  var plan = start
  left = moves_left(start, routes, next)
  for move in left {
    proof if is_on_course { allows_next(plan, start.moves + left) }
    plan.walk(move) catch _ { return none }
  }

  if plan.is_complete() { plan } else { none }
}

fn moves_left(start: Crossing, routes: [Move], next: Traveler) -> List<Move> {
  spec is_on_course = gets_all_over(start.bridge, routes) and routes.starts_with(start.moves)
  claim if is_on_course { gets_all_over(start.bridge, start.moves + result) }
  claim if goes_on_with(start, routes, next) { result.first() == routes[start.moves.size] }

  proof if is_on_course { rest_is_unwalked(start, routes) }
  left = routes
    .filter(move => not start.is_across(move.traveler) and not start.moves.has(move))
    .sorted_by(move => turn(start, next, move.traveler))
  proof if is_on_course {
    sorted_rest_is_in_turn(start, next, routes, left)
    any_order_works(start, next, routes, start.moves + left)
  }

  proof if goes_on_with(start, routes, next) { next_word_stays_first(start, next, routes, left) }

  left
}

// Whoever is on the ice goes first, and then `next`.
fn turn(start: Crossing, next: Traveler, traveler: Traveler) -> Int {
  if not start.is_waiting(traveler) { 0 } else if traveler == next { 1 } else { 2 }
}
