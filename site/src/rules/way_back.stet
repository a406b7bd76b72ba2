// The ways to give up words that have been walked, and what's left after each.
import ./bridge { Bridge }
import ./crossing {
  Crossing, Move, carries_on, is_walkable_word, keeps_rules, lands_once, replay, wear,
}
import ./party { Traveler }

part proofs/calling_back

// Both go back to just before the word at this place in the crossing's moves. Taking back loses
// everyone's words from there on, and a call back is for that word's traveler alone.
pub type WayBack = take_back(place: Int) | call_back(place: Int)

pub fn WayBack.place(self) -> Int {
  match self {
    :take_back(place) | :call_back(place) => place
  }
}

pub fn WayBack.fits(self, crossing: Crossing) -> Bool { 0 <= @place() < crossing.moves.size }

// Whether the word at `i` has to go. A call back takes its traveler's words from there on, and if
// that leaves them on the ice, all those of anyone else who's on it.
pub spec fn WayBack.loses(self, crossing: Crossing, i: Int) -> Bool {
  :call_back(place) = self else return i >= @place()
  (called, owner) = (crossing.moves[place].traveler, crossing.moves[i].traveler)
  if owner == called { return i >= place }
  has_words_left(crossing, place) and crossing.walker()?.traveler == owner
}

// The words that stay, in their new order. Only the traveler who's called back changes place.
pub spec fn WayBack.keeps(self, crossing: Crossing) -> [Move] {
  :call_back(place) = self else return crossing.moves[..@place()]
  called = crossing.moves[place].traveler
  sent_ashore = if has_words_left(crossing, place) { crossing.walker()?.traveler } else { none }
  crossing.moves.filter(move => move.traveler != called and move.traveler != sent_ashore)
    + crossing.moves[..place].filter(move => move.traveler == called)
}

spec fn has_words_left(crossing: Crossing, place: Int) -> Bool {
  any i in 0..place { crossing.moves[i].traveler == crossing.moves[place].traveler }
}

// The crossing that's left. Like any other, it keeps the rules and has just the ice that its words
// leave.
pub fn go_back(crossing: Crossing, way: WayBack) -> Crossing {
  require way.fits(crossing)
  claim result.bridge == crossing.bridge and result.moves == way.keeps(crossing)

  // Every word that doesn't have to go stays on its slabs, and none is added.
  claim every i, move in crossing.moves { result.moves.has(move) == not way.loses(crossing, i) }
  claim every move in result.moves { crossing.moves.has(move) }

  // No word from before the one that was picked is ever lost.
  claim every move in crossing.moves[..way.place()] { result.moves.has(move) }

  // A traveler with words left is the last to set out, and stands where those end.
  claim if way is :call_back(place) {
    if has_words_left(crossing, place) {
      result.moves.last() == crossing.moves[place - 1]
        and result.walker()?.traveler == crossing.moves[place].traveler
    } else {
      result.is_waiting(crossing.moves[place].traveler)
    }
  }

  kept = match way {
    :take_back(place) => crossing.moves[..place].list()
    :call_back(place) => kept_by_call_back(crossing, place)
  }

  prove keeps_rules(crossing.bridge, kept)
  proof across_or_walking(crossing)
  proof walked_in_a_row(crossing, way.place())
  replay(crossing.bridge, kept)
}

// A traveler who has words left sets out last, behind those who are across.
fn kept_by_call_back(crossing: Crossing, place: Int) -> List<Move> {
  proved require 0 <= place < crossing.moves.size
  claim keeps_rules(crossing.bridge, result) and result == WayBack.call_back(place).keeps(crossing)
  claim every i, move in crossing.moves {
    result.has(move) == not WayBack.call_back(place).loses(crossing, i)
  }

  claim every move in result { crossing.moves.has(move) }
  claim if has_words_left(crossing, place) { result.last() == crossing.moves[place - 1] }

  called = crossing.moves[place].traveler
  own = crossing.moves[..place].filter(move => move.traveler == called)
  staying = Traveler.all.filter(it => it != called and (own.is_empty() or crossing.is_across(it)))
  others = crossing.moves.filter(move => staying.has(move.traveler))
  proof routes_keep_rules(crossing, staying, called, place)
  proof no_word_twice(crossing)
  proof across_or_walking(crossing)
  proof walked_in_a_row(crossing, place)
  prove own.is_empty() == not has_words_left(crossing, place)
  prove every i, move in crossing.moves { own.has(move) == (move.traveler == called and i < place) }
  prove every move in crossing.moves { others.has(move) == staying.has(move.traveler) }
  others + own
}

// The words that the page names, in the order in which they were walked.
pub fn words_lost(crossing: Crossing, way: WayBack) -> List<Move> {
  require way.fits(crossing)
  claim every i, move in crossing.moves { result.has(move) == way.loses(crossing, i) }
  claim every move in result { crossing.moves.has(move) }

  left = go_back(crossing, way)
  crossing.moves.filter(move => not left.moves.has(move))
}
