// What follows from the rules, for the other proofs to use.
part of crossing

// Partway through moves that keep the rules, the next one is allowed.
pub proof fn allows_next(crossing: Crossing, moves: [Move]) {
  require keeps_rules(crossing.bridge, moves)
  require moves.starts_with(crossing.moves) and crossing.moves.size < moves.size
  claim crossing.allows(moves[crossing.moves.size])
}

// Nobody moves again once they have landed.
pub proof fn lands_once(bridge: Bridge, routes: [Move], landing: Int, later: Int) {
  require keeps_rules(bridge, routes) and 0 <= landing < later < routes.size
  require bridge.lands(routes[landing].path)
  claim routes[landing].traveler != routes[later].traveler
  decreases later

  if landing < later - 1 { lands_once(bridge, routes, landing, later - 1) }
}

pub proof fn ends_ashore(bridge: Bridge, routes: [Move]) {
  require gets_all_over(bridge, routes)
  claim routes.size > 0 and bridge.lands(routes[routes.size - 1].path)

  last = routes.size - 1
  prove every i in 0..last {
    if bridge.lands(routes[i].path) { routes[i].traveler != routes[last].traveler }
  } by {
    lands_once(bridge, routes, i, last)
  }
}

// With nobody on the ice, whoever has set out is over.
pub proof fn lands_later(crossing: Crossing, i: Int) {
  require crossing.walker() is none and 0 <= i < crossing.moves.size
  claim crossing.is_across(crossing.moves[i].traveler)
  decreases crossing.moves.size - i

  if not crossing.bridge.lands(crossing.moves[i].path) and i + 1 < crossing.moves.size {
    lands_later(crossing, i + 1)
  }
}

// Whoever takes a step has stood in each column from the near shore up to there.
proof fn came_through(crossing: Crossing, i: Int, step: Int, column: Int) {
  require 0 <= i < crossing.moves.size and 0 <= step < crossing.moves[i].path.size
  require crossing.bridge.slabs.get(crossing.moves[i].path[step]) is some(slab)
    and 0 <= column <= slab.cell.column
  claim has_stood_in(crossing, crossing.moves[i].traveler, column)
  decreases (i, step)

  move = crossing.moves[i]
  prove is_walkable_word(crossing.bridge, move.path)
    and carries_on(crossing.bridge, crossing.moves[..i], move)
  if crossing.bridge.slabs[move.path[step]].cell.column > column {
    if step > 0 {
      came_through(crossing, i, step - 1, column)
    } else {
      came_through(crossing, i - 1, crossing.moves[i - 1].path.size - 1, column)
    }
  }
}
