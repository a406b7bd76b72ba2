// Every word that can be spelled on a bridge, and who can still get over by them.
import ./bridge { Bridge }
import ./crossing { Crossing }
import ./dictionary
import ./party { Traveler }

pub data Spelling { word: Text, path: List<Int>, is_everyday: Bool }

pub fn Spelling.end(self) -> Int { @path[@path.size - 1] }

pub type Atlas {
  // Both of these have an entry for each slab.
  pub readonly neighbors: List<List<Int>>,
  pub readonly words_from: List<List<Spelling>>,
}

pub fn Atlas.new(bridge: Bridge) -> Atlas {
  slabs = bridge.all_slabs()
  neighbors = slabs.map(slab => slabs.filter(other => bridge.are_neighbors(slab, other)))
  Atlas { neighbors, words_from: slabs.map(slab => spellings(bridge, neighbors, [slab])) }
}

// All of the words that start along `path`.
fn spellings(bridge: Bridge, neighbors: [List<Int>], path: [Int]) -> List<Spelling> {
  var found = List<Spelling>()
  word = bridge.word(path)
  if not dictionary.starts_a_word(word) { return found }
  if dictionary.is_word(word) {
    found.push(Spelling { word, path, is_everyday: dictionary.is_everyday(word) })
  }

  for next in neighbors[path[path.size - 1]] {
    if not path.has(next) { found.append(spellings(bridge, neighbors, path + [next])) }
  }

  found
}

// The slabs on which this traveler's next word can start, now or when their turn comes.
pub fn first_slabs(crossing: Crossing, traveler: Traveler) -> List<Int> {
  is_walking = crossing.walker()?.traveler == traveler
  crossing.bridge.all_slabs().filter(slab => {
    if is_walking { crossing.is_in_reach(slab) } else { crossing.bridge.is_by_near_shore(slab) }
  })
}

// For each slab, the unspent words that start there and would hold this traveler.
pub fn Atlas.open_words(self, crossing: Crossing, traveler: Traveler) -> List<List<Spelling>> {
  spent = Set.of(crossing.moves.map(move => crossing.bridge.word(move.path)))
  @words_from.map(words => words.filter(spelling => {
    not spent.has(spelling.word) and spelling.path.all(slab => crossing.can_carry(slab, traveler))
  }))
}

// Whether no chain of words is left that would get this traveler over. It ignores the wear that's
// still to come, so someone who isn't stranded yet may not make it either.
pub fn Atlas.is_stranded(self, crossing: Crossing, traveler: Traveler) -> Bool {
  if crossing.is_across(traveler) { return false }
  open_words = @open_words(crossing, traveler)
  var to_try = first_slabs(crossing, traveler)
  var seen = Set.of(to_try)
  while to_try.pop() is some(start) {
    for spelling in open_words[start] {
      if crossing.bridge.lands(spelling.path) { return false }
      for next in @neighbors[spelling.end()] {
        if seen.add(next) { to_try.push(next) }
      }
    }
  }

  true
}
