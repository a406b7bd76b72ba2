// Why the words that a call back leaves could have been played under the rules.
part of way_back

spec fn is_chain(bridge: Bridge, moves: [Move]) -> Bool {
  every i in 0..moves.size {
    is_walkable_word(bridge, moves[i].path) and carries_on(bridge, moves[..i], moves[i])
  }
}

spec fn is_ashore(bridge: Bridge, moves: [Move]) -> Bool {
  if moves.last() is some(last) { bridge.lands(last.path) }
}

spec fn routes_of(crossing: Crossing, travelers: [Traveler], count: Int) -> [Move] {
  crossing.moves[..count].filter(move => travelers.has(move.traveler))
}

// Any of the travelers' routes can follow those of others who have landed.
proof fn follow_on(crossing: Crossing, landed: [Move], travelers: [Traveler], count: Int) {
  require 0 <= count <= crossing.moves.size
  require is_chain(crossing.bridge, landed) and is_ashore(crossing.bridge, landed)
  require every move in landed {
    crossing.moves.has(move) and not travelers.has(move.traveler)
  }

  spec joined = landed + routes_of(crossing, travelers, count)
  claim is_chain(crossing.bridge, joined)
  claim if count > 0 and travelers.has(crossing.moves[count - 1].traveler) {
    joined.last() == crossing.moves[count - 1]
  } else {
    is_ashore(crossing.bridge, joined)
  }

  decreases count

  if count == 0 { return }
  follow_on(crossing, landed, travelers, count - 1)
  (bridge, move) = (crossing.bridge, crossing.moves[count - 1])
  earlier = landed + routes_of(crossing, travelers, count - 1)
  prove is_walkable_word(bridge, move.path)
    and carries_on(bridge, crossing.moves[..count - 1], move)
  if travelers.has(move.traveler) {
    prove joined == earlier + [move]
    prove every other in landed { bridge.letters(other.path) != bridge.letters(move.path) }
    prove every other in earlier { bridge.letters(other.path) != bridge.letters(move.path) }
    prove carries_on(bridge, earlier, move)
  }
}

proof fn routes_keep_rules(crossing: Crossing, staying: [Traveler], called: Traveler, place: Int) {
  require 0 <= place <= crossing.moves.size and not staying.has(called)

  spec own = crossing.moves[..place].filter(move => move.traveler == called)
  spec others = crossing.moves.filter(move => staying.has(move.traveler))

  require own.size == 0 or every traveler in staying { crossing.is_across(traveler) }

  claim keeps_rules(crossing.bridge, others + own)

  size = crossing.moves.size
  prove routes_of(crossing, [called], place) == own
  follow_on(crossing, [], staying, size)
  if own.size > 0 {
    prove every i in 0..size - 1 {
      if crossing.bridge.lands(crossing.moves[i].path) {
        crossing.moves[i].traveler != crossing.moves[size - 1].traveler
      }
    } by {
      lands_once(crossing.bridge, crossing.moves, i, size - 1)
    }

    follow_on(crossing, others, [called], place)
  }

  prove is_chain(crossing.bridge, others + own)
  prove every slab in 0..crossing.bridge.slabs.size {
    (others + own).sum(move => wear(move, slab)) <= crossing.moves.sum(move => wear(move, slab))
  } by {
    wears_no_more(crossing, staying, called, place, size, slab)
  }
}

proof fn wears_no_more(
  crossing: Crossing,
  staying: [Traveler],
  called: Traveler,
  place: Int,
  count: Int,
  slab: Int,
) {
  require 0 <= place and 0 <= count <= crossing.moves.size and not staying.has(called)
  claim routes_of(crossing, staying, count).sum(move => wear(move, slab))
      + routes_of(crossing, [called], min(place, count)).sum(move => wear(move, slab))
    <= crossing.moves[..count].sum(move => wear(move, slab))
  decreases count

  if count > 0 {
    wears_no_more(crossing, staying, called, place, count - 1, slab)
  }
}

proof fn no_word_twice(crossing: Crossing) {
  claim every later in 0..crossing.moves.size {
    every earlier in 0..later { crossing.moves[earlier] != crossing.moves[later] }
  }
}

// Whoever has set out is either across or on the ice, and not both.
proof fn across_or_walking(crossing: Crossing) {
  claim every i, move in crossing.moves {
    crossing.is_across(move.traveler) == (crossing.walker()?.traveler != move.traveler)
  } by {
    last = crossing.moves.size - 1
    if move.traveler != crossing.moves[last].traveler { lands_before(crossing, i, last) }
    prove every j in 0..last {
      if crossing.bridge.lands(crossing.moves[j].path) {
        crossing.moves[j].traveler != crossing.moves[last].traveler
      }
    } by {
      lands_once(crossing.bridge, crossing.moves, j, last)
    }
  }
}

// A traveler lands before anyone else sets out.
proof fn lands_before(crossing: Crossing, i: Int, later: Int) {
  require 0 <= i < later < crossing.moves.size
  require crossing.moves[i].traveler != crossing.moves[later].traveler
  claim crossing.is_across(crossing.moves[i].traveler)
  decreases later - i

  if not crossing.bridge.lands(crossing.moves[i].path) { lands_before(crossing, i + 1, later) }
}

// A word that isn't a traveler's first comes straight after their last, which left them on the ice.
// Anyone else who set out before it is across.
proof fn walked_in_a_row(crossing: Crossing, place: Int) {
  require 0 <= place < crossing.moves.size
  claim if has_words_left(crossing, place) {
    crossing.moves[place - 1].traveler == crossing.moves[place].traveler
      and not crossing.bridge.lands(crossing.moves[place - 1].path)
  }

  claim every i in 0..place {
    if crossing.moves[i].traveler != crossing.moves[place].traveler {
      crossing.is_across(crossing.moves[i].traveler)
    }
  } by {
    lands_before(crossing, i, place)
  }
}
