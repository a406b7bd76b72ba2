// The rules of the game. A Crossing only changes by `walk` and `take_back`, so the claims on it
// hold for whatever the page shows.
import ./bridge { Bridge }
import ./dictionary
import ./party { Traveler }

part proofs/crossing

// One word, walked by one traveler.
pub data Move { traveler: Traveler, path: List<Int> }

pub type Crossing {
  pub readonly bridge: Bridge,
  pub readonly moves: List<Move>,
  // How thick each slab is now.
  pub readonly ice: List<Int>,
}
  claim @ice.size == @bridge.slabs.size
  // Each slab has lost exactly the weight of every step on it.
  claim every slab in 0..@ice.size {
    @ice[slab] == @bridge.slabs[slab].thickness - @moves.sum(move => wear(move, slab))
  }
  // No slab has carried more than it had, so nobody has gone through the ice.
  claim every left in @ice { left >= 0 }
  // Every move is a word, and carries on from the moves before it.
  claim every i in 0..@moves.size {
    is_walkable_word(@bridge, @moves[i].path) and carries_on(@bridge, @moves[..i], @moves[i])
  }

pub spec fn wear(move: Move, slab: Int) -> Int {
  if move.path.has(slab) { move.traveler.weight } else { 0 }
}

pub spec fn is_walkable_word(bridge: Bridge, path: [Int]) -> Bool {
  3 <= path.size <= 7
    and every slab in path { bridge.has(slab) }
    and is_trail(bridge, path)
    and dictionary.is_word(bridge.letters(path))
}

// Each slab is next to the one before, and none comes twice.
pub spec fn is_trail(bridge: Bridge, path: [Int]) -> Bool {
  every i in 1..path.size { bridge.are_neighbors(path[i - 1], path[i]) }
    and every later in 0..path.size {
      every earlier in 0..later { path[earlier] != path[later] }
    }
}

// The word is a new one. If someone is out on the ice, it's theirs, and starts next to where their
// last one ended. Otherwise it starts at the near shore, with someone who hasn't been yet.
pub spec fn carries_on(bridge: Bridge, earlier: [Move], move: Move) -> Bool {
  is_new = every other in earlier { bridge.letters(other.path) != bridge.letters(move.path) }
  first = move.path.first() else return false
  if earlier.last() is some(last) and not bridge.lands(last.path) {
    end = last.path.last() else return false
    is_new and move.traveler == last.traveler and bridge.are_neighbors(end, first)
  } else {
    is_new
      and bridge.is_by_near_shore(first)
      and every other in earlier { other.traveler != move.traveler }
  }
}

pub type Refusal =
  | out_of_turn
  | out_of_reach
  | broken_path
  | too_thin(slab: Int)
  | not_a_word
  | spent

pub fn Crossing.new(bridge: Bridge) -> Crossing {
  claim result.bridge == bridge and result.moves.is_empty()

  Crossing { bridge, moves: [], ice: bridge.slabs.map(slab => Int(slab.thickness)) }
}

// Where a traveler stands between words.
pub data Footing { traveler: Traveler, slab: Int }

// Whoever is out on the ice. There's only ever one.
pub fn Crossing.walker(self) -> Footing? {
  last = try @moves.last()
  if @bridge.lands(last.path) { return none }
  Footing { traveler: last.traveler, slab: try last.path.last() }
}

pub fn Crossing.is_waiting(self, traveler: Traveler) -> Bool {
  @moves.all(move => move.traveler != traveler)
}

pub fn Crossing.is_across(self, traveler: Traveler) -> Bool {
  claim result == any move in @moves { move.traveler == traveler and @bridge.lands(move.path) }

  @moves.any(move => move.traveler == traveler and @bridge.lands(move.path))
}

pub fn Crossing.is_complete(self) -> Bool {
  claim result == every traveler: Traveler {
    any move in @moves { move.traveler == traveler and @bridge.lands(move.path) }
  }

  Traveler.all.all(traveler => @is_across(traveler))
}

pub fn Crossing.may_move(self, traveler: Traveler) -> Bool {
  if @walker() is some(walker) { walker.traveler == traveler } else { @is_waiting(traveler) }
}

// Whether the next word can start on this slab, leaving aside how thick it is.
pub fn Crossing.is_in_reach(self, slab: Int) -> Bool {
  walker = @walker() else return @bridge.is_by_near_shore(slab)
  @bridge.are_neighbors(walker.slab, slab)
}

pub fn Crossing.can_carry(self, slab: Int, traveler: Traveler) -> Bool {
  @bridge.has(slab) and @ice[slab] >= traveler.weight
}

pub fn Crossing.is_spent(self, letters: [u8]) -> Bool {
  @moves.any(move => @bridge.letters(move.path) == letters)
}

pub fn Crossing.route_of(self, traveler: Traveler) -> List<Move> {
  @moves.filter(move => move.traveler == traveler)
}

pub fn Crossing.words_of(self, traveler: Traveler) -> List<Text> {
  @route_of(traveler).map(move => @bridge.word(move.path))
}

// The words that have worn a slab, in the order in which they were walked.
pub fn Crossing.moves_over(self, slab: Int) -> List<Move> {
  @moves.filter(move => move.path.has(slab))
}

// Why this move can't be walked, or none if it can.
pub fn Crossing.refusal(self, move: Move) -> Refusal? {
  claim (result is none) == @allows(move)

  first = move.path.first() else return :not_a_word
  if not @may_move(move.traveler) { return :out_of_turn }
  if not @is_in_reach(first) { return :out_of_reach }
  if not is_unbroken(@bridge, move.path) { return :broken_path }
  for slab in move.path {
    if not @can_carry(slab, move.traveler) { return :too_thin(slab) }
  }

  letters = @bridge.letters(move.path)
  if not dictionary.is_word(letters) { return :not_a_word }
  if @is_spent(letters) { return :spent }
  none
}

pub spec fn Crossing.allows(self, move: Move) -> Bool {
  is_walkable_word(@bridge, move.path)
    and carries_on(@bridge, @moves, move)
    and every slab in move.path { @ice[slab] >= move.traveler.weight }
}

fn is_unbroken(bridge: Bridge, path: [Int]) -> Bool {
  claim result == is_trail(bridge, path)

  for i in 1..path.size {
    if not bridge.are_neighbors(path[i - 1], path[i]) or path[..i].has(path[i]) { return false }
  }

  true
}

pub fn Crossing.walk(edit self, move: Move) {
  claim succeeds == (old self).allows(move)
  claim if fails { identical(self, old self) } else { @moves == old @moves + [move] }
  claim @bridge == old @bridge

  if @refusal(move) is some(reason) { fail reason }
  thicken(edit @ice, move.path, -move.traveler.weight)
  @moves.push(move)
}

// Takes back the last word, if there is one, and gives the ice back what that word cost.
pub fn Crossing.take_back(edit self) {
  claim @moves == (old @moves)[..max(old @moves.size - 1, 0)]
  claim @bridge == old @bridge

  move = @moves.pop() else return
  thicken(edit @ice, move.path, move.traveler.weight)
}

fn thicken(edit ice: List<Int>, path: [Int], change: Int) {
  ice = List.filled_by(ice.size, slab => ice[slab] + (if path.has(slab) { change } else { 0 }))
}

// Whether all of these can be walked in turn, on a new bridge.
pub spec fn keeps_rules(bridge: Bridge, moves: [Move]) -> Bool {
  every i in 0..moves.size {
    is_walkable_word(bridge, moves[i].path) and carries_on(bridge, moves[..i], moves[i])
  }
    and every slab in 0..bridge.slabs.size {
      moves.sum(move => wear(move, slab)) <= bridge.slabs[slab].thickness
    }
}

pub spec fn gets_all_over(bridge: Bridge, moves: [Move]) -> Bool {
  keeps_rules(bridge, moves) and every traveler: Traveler {
    any move in moves { move.traveler == traveler and bridge.lands(move.path) }
  }
}

// The crossing after as many of these moves as the rules allow.
pub fn replay(bridge: Bridge, moves: [Move]) -> Crossing {
  claim result.bridge == bridge and moves.starts_with(result.moves)

  // It only stops at a move that the rules refuse.
  claim if moves.get(result.moves.size) is some(next) { not result.allows(next) }
  claim if keeps_rules(bridge, moves) { result.moves == moves }

  var crossing = Crossing(bridge)
  for move in moves {
    proof if keeps_rules(bridge, moves) { allows_next(crossing, moves) }
    crossing.walk(move) catch _ { break }
  }

  crossing
}

// Any game that can be played comes back from its moves as it was, with none of them lost.
pub proof fn a_save_loses_nothing(played: Crossing) {
  claim replay(played.bridge, played.moves) == played
}

// Whether `later` is this game, after any number of further words.
pub spec fn Crossing.leads_to(self, later: Crossing) -> Bool {
  later.bridge == @bridge and later.moves.starts_with(@moves)
}

// The turns only run out once everyone is over.
pub proof fn someone_may_move(crossing: Crossing) {
  claim crossing.is_complete() == every traveler: Traveler { not crossing.may_move(traveler) }

  if crossing.is_complete() {
    ends_ashore(crossing.bridge, crossing.moves)
  } else if crossing.walker() is none {
    prove every i in 0..crossing.moves.size { crossing.is_across(crossing.moves[i].traveler) } by {
      lands_later(crossing, i)
    }
  }
}

// Nobody gets across without setting foot in every column, so there's no way round the narrows.
pub proof fn no_column_is_skipped(crossing: Crossing, traveler: Traveler, column: Int) {
  require crossing.is_across(traveler) and 0 <= column <= crossing.bridge.last_column
  claim has_stood_in(crossing, traveler, column)

  prove every i, move in crossing.moves {
    if move.traveler == traveler and crossing.bridge.lands(move.path) {
      has_stood_in(crossing, traveler, column)
    }
  } by {
    came_through(crossing, i, move.path.size - 1, column)
  }
}

spec fn has_stood_in(crossing: Crossing, traveler: Traveler, column: Int) -> Bool {
  any move in crossing.moves {
    move.traveler == traveler and any slab in move.path {
      crossing.bridge.slabs.get(slab) is some(found) and found.cell.column == column
    }
  }
}
