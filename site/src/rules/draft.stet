// The word that's being spelled, before it's walked. It costs the ice nothing.
import ./crossing { Crossing, Move, Refusal }
import ./dictionary
import ./party { Traveler }

// Why a slab can't be the next letter.
pub type Obstacle = out_of_reach | not_adjacent | too_long | too_thin(slab: Int)

pub fn obstacle(crossing: Crossing, draft: Move, slab: Int) -> Obstacle? {
  if draft.path.last() is some(last) {
    if draft.path.has(slab) or not crossing.bridge.are_neighbors(last, slab) {
      return :not_adjacent
    }
  } else if not crossing.is_in_reach(slab) {
    return :out_of_reach
  }

  if draft.path.size >= dictionary.longest_word { return :too_long }
  if not crossing.can_carry(slab, draft.traveler) { return :too_thin(slab) }
  none
}

pub fn next_slabs(crossing: Crossing, draft: Move) -> List<Int> {
  crossing.bridge.all_slabs().filter(slab => obstacle(crossing, draft, slab) is none)
}

// The path after a press. That goes back to a slab that's in the word, adds one that's next to its
// end, or else starts a new word if it can.
pub fn after_press(crossing: Crossing, draft: Move, slab: Int) -> List<Int> {
  if draft.path.find(slab) is some(place) { return draft.path[..place + 1] }
  reason = obstacle(crossing, draft, slab) else return draft.path + [slab]
  if obstacle(crossing, Move { ..draft, path: [] }, slab) is none { return [slab] }
  fail reason
}

// The path after the pointer is dragged onto a slab. Going back one slab rubs out the last letter.
pub fn after_drag(crossing: Crossing, draft: Move, slab: Int) -> List<Int> {
  if draft.path is [.., previous, _] and previous == slab {
    return draft.path[..draft.path.size - 1]
  }

  if obstacle(crossing, draft, slab) is none { draft.path + [slab] } else { draft.path }
}

// Every path on which this traveler could spell these letters next. Those that end furthest over
// come first.
pub fn paths_spelling(crossing: Crossing, traveler: Traveler, letters: [u8]) -> List<List<Int>> {
  slabs = crossing.bridge.slabs
  var paths: List<List<Int>> = [[]]
  for letter in letters {
    paths = paths.flat_map(path => {
      steps = next_slabs(crossing, Move { traveler, path })
      steps.filter(slab => slabs[slab].letter == letter).map(slab => path + [slab])
    })
  }

  paths.sorted_by(path => path.last().map(slab => -Int(slabs[slab].cell.column)) else 0)
}

// The path after a letter is typed. It stays on the slabs that it has, if they lead to that letter.
pub fn after_typing(crossing: Crossing, draft: Move, letter: u8) -> List<Int>? {
  paths = paths_spelling(crossing, draft.traveler, crossing.bridge.letters(draft.path) + [letter])
  paths.first_where(path => path.starts_with(draft.path)) else paths.first()
}

pub type Verdict = empty | unfinished | dead_end | spent | ready

pub fn verdict(crossing: Crossing, draft: Move) -> Verdict {
  claim (result == :ready) == (crossing.refusal(draft) is none)

  if draft.path.is_empty() { return :empty }
  match crossing.refusal(draft) {
    none => :ready
    some(:spent) => :spent
    some(_) if dictionary.starts_a_word(crossing.bridge.letters(draft.path)) => :unfinished
    some(_) => :dead_end
  }
}

// How many slabs would have nothing left once this had been walked.
pub fn slabs_sunk(crossing: Crossing, draft: Move) -> Int {
  draft.path.count(slab => crossing.ice[slab] == draft.traveler.weight)
}
