// A game as the player sees it: the crossing, the word that's being spelled, and what they've just
// been told. These are one value so that claims can tie them together.
import ./advice { follows }
import ./atlas { Atlas }
import ./crossing { Crossing, Move, allows_next, gets_all_over, replay, someone_may_move }
import ./draft {
  Obstacle, after_drag, after_press, after_typing, is_open_path, paths_spelling, spells,
}
import ./hint_memory { Hint, HintMemory, SavedHints }
import ./history { History, SavedWayBack }
import ./party { Traveler }
import ./puzzle { Puzzle }
import ./rewalk { Rewalk, rest_of_route }
import ./way_back { WayBack, go_back }

part hints
part proofs/entering
part proofs/hinting
part proofs/undoing

// The answer to the last thing that the player tried. It lasts until the word changes.
pub type Notice =
  // A press that's refused is over, and may have been a question about that slab.
  | refused_press(Obstacle)
  // A drag that's stopped was only passing, and goes on if it returns to the word's last slab.
  | stopped_drag(Obstacle)
  | has_other_paths
  | not_a_word
  | unavailable(Traveler)
  | hinted_start(letters: Int)
  | hinted_word
  | hinted_way_back(WayBack)

// What a pointer that's down on the ice has done so far. A drag is stopped by a slab that can't be
// the next letter, until it's back on the word's last slab.
pub type Gesture = tap | second_tap | drag | stopped

// Typing stops at this many letters, on the ice and off it.
const most_letters = 10

pub type Play {
  pub readonly crossing: Crossing,
  pub readonly notice: Notice? = none,
  chosen: Traveler,
  path: List<Int> = [],
  // The rest of a typed word, from the first letter that couldn't be stepped on.
  pub readonly off_ice: List<Char> = [],
  pub readonly hints: HintMemory,
  pub readonly history: History,
}
  // The word that's being spelled is always on a path that would hold whoever's turn it is.
  claim if whose_turn(@crossing, @chosen) is some(traveler) {
    is_open_path(@crossing, traveler, @path)
  }
  claim @history.leads_to(@crossing)
  // Nothing else is said while a letter is off the ice.
  claim @off_ice.is_empty() or @notice is none
  // A hint that's showing is about the plan as it stands now, whatever the player has done since.
  claim match @notice {
    some(:hinted_word) =>
      hinted_move(@crossing, @chosen, @hints.plan) is some(next) and @path == next.path
    some(:hinted_start(letters)) => hinted_move(@crossing, @chosen, @hints.plan) is some(next)
      and @path == next.path[..2]
      and letters == next.path.size
    some(:hinted_way_back(way)) => way.fits(@crossing)
      and gets_all_over(@crossing.bridge, @hints.plan)
      and @hints.plan.starts_with(way.keeps(@crossing))
    else => true
  }

pub fn Play.new(
  crossing: Crossing,
  hints: SavedHints = SavedHints {},
  ways_back: [SavedWayBack] = [],
) -> Play {
  history = History.from_save(ways_back, crossing)
  Play { crossing, chosen: hints.hinted else :bear, hints: hints.memory, history }
}

// Whose turn it is. Unless the player says otherwise that's the heaviest, who needs the best ice.
// It's none once everyone is over.
fn whose_turn(crossing: Crossing, chosen: Traveler) -> Traveler? {
  claim if result is some(traveler) { crossing.may_move(traveler) }
  claim if crossing.may_move(chosen) { result == chosen }
  claim (result is none) == every traveler: Traveler { not crossing.may_move(traveler) }

  if crossing.may_move(chosen) { return chosen }
  Traveler.all.last_where(it => crossing.may_move(it))
}

pub fn Play.draft(self) -> Move? {
  // The page shows its ending when this is none.
  claim (result is none) == @crossing.is_complete()
  claim if result is some(move) {
    move.path == @path and whose_turn(@crossing, @chosen) == move.traveler
  }

  proof someone_may_move(@crossing)
  Move { traveler: try whose_turn(@crossing, @chosen), path: @path }
}

// The letters that the player has entered, and hasn't rubbed out.
pub fn Play.word(self) -> List<Char> { letters_on(@crossing, @path) + @off_ice }

fn letters_on(crossing: Crossing, path: [Int]) -> List<Char> {
  crossing.bridge.letters(path).map(letter => Char(letter))
}

// Spelling and choosing cost nothing: not a word, not any ice, not an Undo, and nothing that the
// hints remember.
spec fn Play.is_same_game(self, before: Play) -> Bool {
  @crossing == before.crossing and @history == before.history and @hints == before.hints
}

fn Play.spell(edit self, slabs: [Int]) {
  proved require if whose_turn(@crossing, @chosen) is some(traveler) {
    is_open_path(@crossing, traveler, slabs)
  }

  @path = slabs
  @off_ice = []
  @notice = none
}

// Call this before changing the crossing, while the word still fits the ice.
pub fn Play.clear(edit self) {
  claim @is_same_game(old self) and @word().is_empty()

  @spell([])
}

pub fn Play.rub_out(edit self) {
  claim @is_same_game(old self)
  claim @word() == (old self).word()[..max((old self).word().size - 1, 0)]

  if @off_ice.pop() is not none { return }
  @spell(copy @path.first_items(max(@path.size - 1, 0)))
}

// The word so far is kept, as far as it would hold them.
pub fn Play.choose(edit self, next: Traveler) {
  claim @is_same_game(old self) and @off_ice.is_empty()

  @off_ice = []
  if not @crossing.may_move(next) {
    @notice = :unavailable(next)
    return
  }

  @path.truncate(@path.find_where(slab => not @crossing.can_carry(slab, next)) else @path.size)
  @chosen = next
  @notice = none
}

// Returns false if the slab can't be part of the word.
pub fn Play.press(edit self, slab: Int) -> Bool {
  claim @is_same_game(old self) and @off_ice.is_empty()

  // A slab is called too thin just when it is, wherever it lies and whatever has been spelled.
  claim if whose_turn(@crossing, @chosen) is some(turn) and @crossing.ice.get(slab) is some(left) {
    (@notice == :refused_press(:too_thin(slab))) == (left < turn.weight)
  }

  @off_ice = []
  move = @draft() else {
    @notice = if @crossing.ice.get(slab) == 0 { :refused_press(:too_thin(slab)) } else { none }
    return false
  }

  pressed = after_press(@crossing, move, slab) catch obstacle {
    @notice = :refused_press(obstacle)
    return false
  }

  @spell(pressed)
  true
}

// Returns what the gesture has become.
pub fn Play.drag_to(edit self, slab: Int, gesture: Gesture) -> Gesture {
  claim @is_same_game(old self)

  // No slab is passed over in silence: the word ends on it, or the drag stops and says why.
  claim if not @crossing.is_complete() {
    (result == :stopped) == (@path.last() != slab)
      and if result == :stopped and gesture != :stopped { @notice is some(:stopped_drag(_)) }
  }

  // A stopped drag adds and rubs out nothing, and any other just adds this slab or goes back to it.
  claim if gesture == :stopped or result == :stopped or old @path.last() == slab {
    @path == old @path
  } else {
    @path == old @path + [slab] or @path == (old @path)[..old @path.size - 1]
  }

  move = @draft() else return :stopped
  if @path.last() == slab {
    if gesture != :stopped { return gesture }
    @notice = none
    return :drag
  }

  if gesture == :stopped { return :stopped }
  dragged = after_drag(@crossing, move, slab) catch obstacle {
    @off_ice = []
    @notice = :stopped_drag(obstacle)
    return :stopped
  }

  @spell(dragged)
  :drag
}

pub fn Play.type_letter(edit self, letter: Char) {
  spec before = (old self).word()
  claim @is_same_game(old self)
  claim if not @crossing.is_complete() {
    @word() == (if before.size < 10 { before + [letter] } else { before })
  }

  move = @draft() else return
  if @path.size + @off_ice.size >= most_letters { return }
  if @off_ice.is_empty()
      and u8.of(u32(letter)) is some(byte)
      and after_typing(@crossing, move, byte, hinted: @hints.planned_path(@crossing))
        is some(slabs) {
    @spell(slabs)
    if @same_letters(move.traveler).size > 1 { @notice = :has_other_paths }
  } else {
    @off_ice.push(letter)
    @notice = none
  }
}

pub fn Play.try_other_path(edit self) {
  claim @is_same_game(old self) and @chosen == old @chosen and @word() == (old self).word()
  claim if whose_turn(@crossing, @chosen) is some(traveler) {
    paths = (old self).same_letters(traveler)
    every place, path in paths {
      if path == old @path { @path == paths[(place + 1) % paths.size] }
    }
  }

  move = @draft() else return
  paths = @same_letters(move.traveler)
  place = paths.find(@path) else return
  @path = paths[(place + 1) % paths.size]
  @notice = if paths.size > 1 and @off_ice.is_empty() { :has_other_paths } else { none }
}

fn Play.same_letters(self, walker: Traveler) -> List<List<Int>> {
  paths_spelling(@crossing, walker, @crossing.bridge.letters(@path))
}

// Whether the word can be walked as it stands.
pub fn Play.is_ready(self) -> Bool {
  claim result == (@off_ice.is_empty() and @draft() is some(move) and @crossing.allows(move))

  @off_ice.is_empty() and @draft() is some(move) and @crossing.refusal(move) is none
}

// Returns false if a letter is off the ice, or the rules refuse the word.
pub fn Play.walk(edit self) -> Bool {
  claim result == (old self).is_ready()
  claim if result and (old self).draft() is some(move) {
    @crossing.moves == old @crossing.moves + [move]
  } else {
    @crossing == old @crossing
  }

  // The plan outlasts a word of the player's own, since they may undo it.
  claim @history == old @history and @hints == old @hints

  // What's walked is the whole word, and a word that's refused stays as it is.
  claim if result {
    @crossing.moves.last() is some(move)
      and letters_on(@crossing, move.path) == (old self).word()
      and @word().is_empty()
  } else {
    @word() == (old self).word()
  }

  move = @draft() else return false
  if move.path.is_empty() or not @off_ice.is_empty() { return false }
  @clear()
  @crossing.walk(move) catch refusal {
    @spell(move.path)
    if refusal == :not_a_word { @notice = :not_a_word }
    return false
  }

  true
}

pub fn Play.go_back(edit self, way: WayBack) {
  require way.fits(@crossing)
  spec called = (old @crossing).moves[way.place()].traveler
  claim @crossing.moves == way.keeps(old @crossing)
  claim @crossing.bridge == old @crossing.bridge and @hints == old @hints
  claim @word().is_empty() and @notice is none
  claim @history.before_way_back(@crossing) == old @crossing and @history.adds_one_to(old @history)

  // Whoever is on the ice has the turn, and otherwise it's the traveler who has gone back.
  claim if way is :call_back(_) {
    whose_turn(@crossing, @chosen) == (@crossing.walker()?.traveler else called)
  }

  @clear()
  left = go_back(@crossing, way)
  @history.record(@crossing, left)
  @chosen = left.walker()?.traveler else @crossing.moves[way.place()].traveler
  @crossing = left
}

// What Walk again would walk, if it can be used.
pub fn Play.rewalk(self) -> Rewalk? {
  spec is_hidden =
    not @word().is_empty() or @notice is some(:hinted_start(_) | :hinted_word | :hinted_way_back(_))
  claim if not is_hidden and whose_turn(@crossing, @chosen) is some(turn) {
    result == rest_of_route(@crossing, turn, @history.old_route(@crossing, turn))
  } else {
    result is none
  }

  traveler = try @draft()?.traveler
  if not @word().is_empty() or @notice is some(:hinted_way_back(_)) { return none }
  rest_of_route(@crossing, traveler, @history.old_route(@crossing, traveler))
}

// Returns false if there's nothing to walk.
pub fn Play.walk_again(edit self) -> Bool {
  claim if (old self).rewalk() is some(rewalk) {
    result and @crossing.moves == old @crossing.moves + rewalk.words
  } else {
    not result and self == old self
  }

  claim @crossing.bridge == old @crossing.bridge
    and @hints == old @hints
    and @history == old @history

  // Nobody but the traveler whose turn it was gains or loses a word.
  claim every other: Traveler {
    if whose_turn(old @crossing, old @chosen) != other {
      @crossing.moves.filter(move => move.traveler == other)
        == (old @crossing).moves.filter(move => move.traveler == other)
    }
  }

  rewalk = @rewalk() else return false
  prove every move in rewalk.words { whose_turn(@crossing, @chosen) == move.traveler }
  @crossing = replay(@crossing.bridge, @crossing.moves + rewalk.words)
  @notice = none
  true
}

pub fn Play.can_undo(self) -> Bool { not (@crossing.moves.is_empty() and @history.is_empty()) }

// Reverses the last change. Returns false if there's none.
pub fn Play.undo(edit self) -> Bool {
  claim result == (old self).can_undo()
  claim if (old @history).before_way_back(old @crossing) is some(before) {
    @crossing == before and (old @history).adds_one_to(@history)
  } else {
    @crossing.moves == (old @crossing.moves)[..max(old @crossing.moves.size - 1, 0)]
      and @history == old @history
  }

  claim @crossing.bridge == old @crossing.bridge and @hints == old @hints and @off_ice.is_empty()

  // These go even if there's nothing to undo.
  @off_ice = []
  if not @can_undo() { return false }
  @clear()
  if @history.undo(@crossing) is some(before) {
    @crossing = before
  } else {
    @chosen = @crossing.moves[@crossing.moves.size - 1].traveler
    @crossing.take_back()
  }

  true
}
