// The word that's being spelled, before it's walked. It costs the ice nothing.
import ./crossing { Crossing, Move, Refusal, is_trail }
import ./dictionary
import ./party { Traveler }

// Whether the traveler could step along this path next, whatever it spells.
pub spec fn is_open_path(crossing: Crossing, traveler: Traveler, path: [Int]) -> Bool {
  path.size <= 7
    and (path.size == 0 or crossing.is_in_reach(path[0]))
    and is_trail(crossing.bridge, path)
    and every slab in path {
      crossing.bridge.has(slab) and crossing.ice[slab] >= traveler.weight
    }
}

// Why a slab can't be the next letter.
pub type Obstacle = out_of_reach | repeated | not_adjacent | too_long | too_thin(slab: Int)

pub fn obstacle(crossing: Crossing, draft: Move, slab: Int) -> Obstacle? {
  claim if is_open_path(crossing, draft.traveler, draft.path) {
    (result is none) == is_open_path(crossing, draft.traveler, draft.path + [slab])
  }

  // This comes first, since it's so however the word goes.
  if not crossing.can_carry(slab, draft.traveler) { return :too_thin(slab) }
  if draft.path.last() is some(last) {
    if draft.path.has(slab) { return :repeated }
    if not crossing.bridge.are_neighbors(last, slab) { return :not_adjacent }
  } else if not crossing.is_in_reach(slab) {
    return :out_of_reach
  }

  if draft.path.size >= dictionary.longest_word { return :too_long }
  none
}

pub fn next_slabs(crossing: Crossing, draft: Move) -> List<Int> {
  claim if is_open_path(crossing, draft.traveler, draft.path) {
    every slab: Int {
      result.has(slab) == is_open_path(crossing, draft.traveler, draft.path + [slab])
    }
  }

  claim result.all_distinct(slab => slab)

  crossing.bridge.all_slabs().filter(slab => obstacle(crossing, draft, slab) is none)
}

// The path after a press. That goes back to a slab that's in the word, adds one that's next to its
// end, or else starts a new word if it can.
pub fn after_press(crossing: Crossing, draft: Move, slab: Int) -> List<Int> {
  proved require is_open_path(crossing, draft.traveler, draft.path)
  spec extends = is_open_path(crossing, draft.traveler, draft.path + [slab])
  claim succeeds
    == (extends or draft.path.has(slab) or is_open_path(crossing, draft.traveler, [slab]))
  claim if succeeds {
    is_open_path(crossing, draft.traveler, result) and result.last() == slab
  }

  claim if succeeds and extends { result == draft.path + [slab] }
  claim if succeeds and draft.path.has(slab) { draft.path.starts_with(result) }

  if draft.path.find(slab) is some(place) { return draft.path[..place + 1] }
  reason = obstacle(crossing, draft, slab) else return draft.path + [slab]
  if obstacle(crossing, Move { ..draft, path: [] }, slab) is none { return [slab] }
  fail reason
}

// The path after the pointer is dragged onto a slab. Going back one slab rubs out the last letter.
pub fn after_drag(crossing: Crossing, draft: Move, slab: Int) -> List<Int> {
  proved require is_open_path(crossing, draft.traveler, draft.path)
  claim if succeeds { is_open_path(crossing, draft.traveler, result) }
  claim if is_open_path(crossing, draft.traveler, draft.path + [slab]) {
    succeeds and result == draft.path + [slab]
  } else if draft.path.get(draft.path.size - 2) == slab {
    succeeds and result == draft.path[..draft.path.size - 1]
  } else {
    fails
  }

  if draft.path is [.., previous, _] and previous == slab {
    return draft.path[..draft.path.size - 1]
  }

  if obstacle(crossing, draft, slab) is some(reason) { fail reason }
  draft.path + [slab]
}

pub spec fn spells(crossing: Crossing, traveler: Traveler, path: [Int], letters: [u8]) -> Bool {
  is_open_path(crossing, traveler, path) and crossing.bridge.letters(path) == letters
}

// Every path on which this traveler could spell these letters next. Those that end furthest over
// come first.
pub fn paths_spelling(crossing: Crossing, traveler: Traveler, letters: [u8]) -> List<List<Int>> {
  claim every path: List<Int> {
    result.has(path) == spells(crossing, traveler, path, letters)
  }

  claim result.all_distinct(path => path)

  slabs = crossing.bridge.slabs
  var paths: List<List<Int>> = [[]]
  for count, letter in letters {
    invariant every path: List<Int> {
      paths.has(path) == spells(crossing, traveler, path, letters[..count])
    }

    invariant paths.all_distinct(path => path)

    paths = one_letter_on(crossing, traveler, paths, letter)
  }

  paths.sorted_by(path => path.last().map(slab => -Int(slabs[slab].cell.column)) else 0)
}

// Each way to take one of these paths a step further, onto this letter.
fn one_letter_on(
  crossing: Crossing,
  traveler: Traveler,
  paths: [List<Int>],
  letter: u8,
) -> List<List<Int>> {
  proved require paths.all_distinct(path => path)
  proved require every path in paths { is_open_path(crossing, traveler, path) }
  claim every path: List<Int> {
    result.has(path)
      == (ends_on(crossing, traveler, path, letter) and paths.has(path[..path.size - 1]))
  }

  claim result.all_distinct(path => path)

  var longer = List<List<Int>>()
  for done, start in paths {
    invariant every path: List<Int> {
      longer.has(path)
        == (ends_on(crossing, traveler, path, letter) and paths[..done].has(path[..path.size - 1]))
    }

    steps = next_slabs(crossing, Move { traveler, path: start })
    for taken, slab in steps {
      invariant every path: List<Int> {
        longer.has(path)
          == (ends_on(crossing, traveler, path, letter)
            and (paths[..done].has(path[..path.size - 1])
              or (path[..path.size - 1] == start and steps[..taken].has(path[path.size - 1]))))
      }

      if crossing.bridge.slabs[slab].letter == letter { longer.push(start + [slab]) }
    }
  }

  longer
}

spec fn ends_on(crossing: Crossing, traveler: Traveler, path: [Int], letter: u8) -> Bool {
  path.size > 0
    and is_open_path(crossing, traveler, path)
    and crossing.bridge.slabs[path[path.size - 1]].letter == letter
}

// The path after a letter is typed. It stays on the slabs that it has, if they lead to that letter,
// and where there's a choice of those it keeps to `hinted`.
pub fn after_typing(crossing: Crossing, draft: Move, letter: u8, hinted: [Int] = []) -> List<Int>? {
  spec letters = crossing.bridge.letters(draft.path) + [letter]
  claim if result is some(path) { spells(crossing, draft.traveler, path, letters) }
  claim every other: List<Int> {
    if spells(crossing, draft.traveler, other, letters) {
      result is some(path)
        and (path.starts_with(draft.path) or not other.starts_with(draft.path))
        and (path == other or not (other.starts_with(draft.path) and hinted.starts_with(other)))
    }
  }

  paths = paths_spelling(crossing, draft.traveler, crossing.bridge.letters(draft.path) + [letter])
  paths.first_where(path => path.starts_with(draft.path) and hinted.starts_with(path))
    else paths.first_where(path => path.starts_with(draft.path))
    else paths.first()
}

pub type Verdict = empty | unfinished | dead_end | spent | ready

pub fn verdict(crossing: Crossing, draft: Move) -> Verdict {
  claim (result == :ready) == (crossing.refusal(draft) is none)

  if draft.path.is_empty() { return :empty }
  match crossing.refusal(draft) {
    none => :ready
    some(:spent) => :spent
    some(_) if dictionary.starts_a_word(crossing.bridge.letters(draft.path)) => :unfinished
    some(_) => :dead_end
  }
}

// How many slabs would have nothing left once this had been walked.
pub fn slabs_sunk(crossing: Crossing, draft: Move) -> Int {
  draft.path.count(slab => crossing.ice[slab] == draft.traveler.weight)
}
