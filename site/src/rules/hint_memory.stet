// What the hints remember, so that asking again gets the same hint.
import ./advice { Offer, advise, follows, goes_on_with }
import ./atlas { Atlas }
import ./crossing { Crossing, Move, gets_all_over }
import ./party { Traveler }
import ./puzzle { Puzzle }
import ./way_back { WayBack }

// This many of the hints' ways back are remembered, which is as many as Undo can reverse.
const most_offers = 20

// These can be anything at all, since a hint checks them before it uses them.
pub data HintMemory {
  // The crossing that the last hint came from, which a new search might not find again.
  plan: List<Move> = [],
  // The latest is first.
  offers: List<Offer> = [],
}

// What a reload needs to get the same hint. If a hint was showing letters, `hinted` is whom they
// were for.
pub data SavedHints { memory: HintMemory = HintMemory {}, hinted: Traveler? = none }

// With no way back, the hint is the next word of the plan in `memory`.
pub data Hint { way_back: WayBack?, memory: HintMemory }

// If the choice of traveler is open, the hint is for `next`.
pub fn HintMemory.next_hint(
  self,
  puzzle: Puzzle,
  atlas: Atlas,
  crossing: Crossing,
  next: Traveler,
) -> Hint {
  proved require puzzle.bridge() == crossing.bridge
  claim if result.way_back is none { follows(crossing, crossing.moves.size, result.memory.plan) }

  // The player isn't told to give up a word that followed the last plan or the built-in routes.
  claim if result.way_back is some(way) {
    every count in way.place() + 1..=crossing.moves.size {
      not follows(crossing, count, @plan) and not follows(crossing, count, puzzle.solution.moves)
    }
  }

  // A plan that's being followed keeps its next word.
  claim if goes_on_with(crossing, @plan, next) {
    result.memory.plan.get(crossing.moves.size) == @plan[crossing.moves.size]
  }

  // A way back is offered again while it stands, and one that's just been offered does stand.
  claim if @standing_offer(puzzle, crossing) is some(way) { result.way_back == way }
  claim if result.way_back is some(way) { result.memory.standing_offer(puzzle, crossing) == way }

  if @offers.first_where(it => it.stands(puzzle, crossing, @plan)) is some(offer) {
    return Hint { way_back: offer.way, memory: self }
  }

  advice = advise(puzzle, atlas, crossing, @plan, next)
  var memory = HintMemory { ..self, plan: advice.plan.moves }
  if advice.way_back is some(way) {
    memory.offers = [Offer { moves: crossing.moves, way }] + @offers.first_items(most_offers - 1)
    prove memory.offers[0].is_sound(puzzle, crossing, memory.plan)
  }

  Hint { way_back: advice.way_back, memory }
}

spec fn HintMemory.standing_offer(self, puzzle: Puzzle, crossing: Crossing) -> WayBack? {
  @offers.first_where(it => it.is_sound(puzzle, crossing, @plan))?.way
}

// Where the plan goes next, unless the player has left it.
pub fn HintMemory.planned_path(self, crossing: Crossing) -> List<Int> {
  if not @plan.starts_with(crossing.moves) { return [] }
  @plan.get(crossing.moves.size)?.path else []
}
