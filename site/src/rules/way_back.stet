// The ways to give up words that have been walked, and what's left after each.
import ./crossing { Crossing, Move, replay }

// Both go back to just before the word at this place in the crossing's moves. Taking back loses
// everyone's words from there on, and a call back is for that word's traveler alone.
pub type WayBack = take_back(place: Int) | call_back(place: Int)

pub fn WayBack.place(self) -> Int {
  match self {
    :take_back(place) | :call_back(place) => place
  }
}

pub fn WayBack.fits(self, crossing: Crossing) -> Bool { 0 <= @place() < crossing.moves.size }

// The crossing that's left.
pub fn go_back(crossing: Crossing, way: WayBack) -> Crossing {
  require way.fits(crossing)

  kept = match way {
    :take_back(place) => crossing.moves[..place].list()
    :call_back(place) => kept_by_call_back(crossing, place)
  }

  replay(crossing.bridge, kept)
}

// A traveler who has words left sets out last, behind those who are across.
fn kept_by_call_back(crossing: Crossing, place: Int) -> List<Move> {
  called = crossing.moves[place].traveler
  own = crossing.moves[..place].filter(move => move.traveler == called)
  others = crossing.moves.filter(move => {
    move.traveler != called and (own.is_empty() or crossing.is_across(move.traveler))
  })

  others + own
}

// The words that the page names, in the order in which they were walked.
pub fn words_lost(crossing: Crossing, way: WayBack) -> List<Move> {
  require way.fits(crossing)

  left = go_back(crossing, way)
  crossing.moves.filter(move => not left.moves.has(move))
}
