// Five routes that get everyone over do so in any order, so a plan outlasts a change of traveler.
part of advice

spec fn place(routes: [Move], move: Move) -> Int { routes.find(move) else -1 }

// These are sorted by whose turn comes first, and are otherwise in the routes' order.
spec fn is_in_turn(start: Crossing, next: Traveler, routes: [Move], moves: [Move]) -> Bool {
  every j in 0..moves.size {
    every i in 0..j {
      (first, second) = (turn(start, next, moves[i].traveler), turn(start, next, moves[j].traveler))
      first < second or (first == second and place(routes, moves[i]) < place(routes, moves[j]))
    }
  }
}

// No word is walked twice.
proof fn has_one_place(bridge: Bridge, routes: [Move]) {
  require keeps_rules(bridge, routes)
  claim every i in 0..routes.size { place(routes, routes[i]) == i }
}

// Dropping what's been walked, and whoever is over, leaves just the rest of the routes.
proof fn rest_is_unwalked(start: Crossing, routes: [Move]) {
  require keeps_rules(start.bridge, routes) and routes.starts_with(start.moves)
  claim routes.filter(move => not start.is_across(move.traveler) and not start.moves.has(move))
    == routes[start.moves.size..]

  rest = routes[start.moves.size..]
  prove every later in start.moves.size..routes.size {
    every i in 0..start.moves.size {
      if start.bridge.lands(routes[i].path) { routes[i].traveler != routes[later].traveler }
    }
  } by {
    lands_once(start.bridge, routes, i, later)
  }

  prove rest.filter(move => not start.is_across(move.traveler) and not start.moves.has(move))
    == rest
  prove start.moves.filter(
    move => not start.is_across(move.traveler) and not start.moves.has(move)
  ).size == 0
}

proof fn sorted_rest_is_in_turn(start: Crossing, next: Traveler, routes: [Move], left: [Move]) {
  require keeps_rules(start.bridge, routes) and routes.starts_with(start.moves)
  require is_permutation(left, routes[start.moves.size..])
  require every j in 0..left.size {
    every i in 0..j {
      turn(start, next, left[i].traveler) < turn(start, next, left[j].traveler)
        or (turn(start, next, left[i].traveler) == turn(start, next, left[j].traveler)
          and appears_before(routes[start.moves.size..], left[i], left[j]))
    }
  }

  claim is_permutation(start.moves + left, routes)
  claim is_in_turn(start, next, routes, start.moves + left)

  has_one_place(start.bridge, routes)

  prove every move in left { place(routes, move) >= start.moves.size }
  prove is_in_turn(start, next, routes, left)
}

proof fn next_word_stays_first(start: Crossing, next: Traveler, routes: [Move], left: [Move]) {
  require goes_on_with(start, routes, next)
  require is_permutation(left, routes[start.moves.size..])
  require is_in_turn(start, next, routes, start.moves + left)
  claim left.first() == routes[start.moves.size]

  count = start.moves.size
  has_one_place(start.bridge, routes)
  rest_is_unwalked(start, routes)
  at = place(left, routes[count])
  first = place(routes, left[0])
  prove count <= first < routes.size and routes[first] == left[0]
  if start.walker() is none {
    prove every i in 0..count { start.is_across(start.moves[i].traveler) } by {
      lands_later(start, i)
    }
  }

  prove turn(start, next, next) <= turn(start, next, left[0].traveler)
  prove (start.moves + left)[count] == left[0] and (start.moves + left)[count + at] == left[at]
}

proof fn any_order_works(start: Crossing, next: Traveler, routes: [Move], moves: [Move]) {
  require gets_all_over(start.bridge, routes)
  require is_permutation(moves, routes) and is_in_turn(start, next, routes, moves)
  claim gets_all_over(start.bridge, moves)

  prove every i in 0..moves.size {
    is_walkable_word(start.bridge, moves[i].path) and carries_on(start.bridge, moves[..i], moves[i])
  } by {
    still_carries_on(start, next, routes, moves, i)
  }

  // The same steps wear the ice as much in any order.
  prove every slab in 0..start.bridge.slabs.size {
    moves.sum(move => wear(move, slab)) == routes.sum(move => wear(move, slab))
  }
}

// Two words that follow each other in a route still do.
proof fn stay_together(start: Crossing, next: Traveler, routes: [Move], moves: [Move], at: Int) {
  require keeps_rules(start.bridge, routes)
  require is_permutation(moves, routes) and is_in_turn(start, next, routes, moves)
  require 0 <= at < routes.size - 1 and not start.bridge.lands(routes[at].path)
  claim place(moves, routes[at]) >= 0
    and place(moves, routes[at + 1]) == place(moves, routes[at]) + 1

  has_one_place(start.bridge, routes)
  prove routes[at].traveler == routes[at + 1].traveler
  (i, j) = (place(moves, routes[at]), place(moves, routes[at + 1]))
  prove 0 <= i < moves.size and moves[i] == routes[at]
  prove 0 <= j < moves.size and moves[j] == routes[at + 1]

  // Anything that was sorted between them would have had to come between them in the route.
  prove if i + 1 < j { at < place(routes, moves[i + 1]) < at + 1 }
}

proof fn still_carries_on(start: Crossing, next: Traveler, routes: [Move], moves: [Move], i: Int) {
  require gets_all_over(start.bridge, routes)
  require is_permutation(moves, routes) and is_in_turn(start, next, routes, moves)
  require 0 <= i < moves.size
  claim is_walkable_word(start.bridge, moves[i].path)
    and carries_on(start.bridge, moves[..i], moves[i])

  bridge = start.bridge
  at = place(routes, moves[i])
  prove every move in moves {
    0 <= place(routes, move) < routes.size and routes[place(routes, move)] == move
  }

  prove every j in 0..moves.size { place(moves, moves[j]) == j }
  prove is_walkable_word(bridge, routes[at].path) and carries_on(bridge, routes[..at], routes[at])
  prove every j in 0..i {
    bridge.letters(moves[j].path) != bridge.letters(moves[i].path)
  }

  if i > 0 and not bridge.lands(moves[i - 1].path) {
    before = place(routes, moves[i - 1])
    ends_ashore(bridge, routes)
    stay_together(start, next, routes, moves, before)
  } else {
    if at > 0 and not bridge.lands(routes[at - 1].path) {
      stay_together(start, next, routes, moves, at - 1)
    }

    prove at == 0 or bridge.lands(routes[at - 1].path)
    prove every j in 0..i { moves[j].traveler != moves[i].traveler }
  }
}
