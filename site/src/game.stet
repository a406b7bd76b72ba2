// The game that's being played, and the things that a player can do to it.
import ./address
import ./rules/advice { advise }
import ./rules/atlas { Atlas }
import ./rules/crossing { Move, replay }
import ./rules/dictionary { longest_word }
import ./rules/draft { Obstacle, after_drag, after_press, after_typing, paths_spelling }
import ./rules/party { Traveler }
import ./rules/puzzle { BridgeName, build }
import ./rules/score { Score }
import ./saves { SavedGame }

// The answer to the last thing that the player tried. It lasts until the word changes.
pub type Notice =
  | blocked(Obstacle)
  | no_such_letter(u8)
  | has_other_paths
  | not_a_word
  | unavailable(Traveler)
  | hinted_start(letters: Int)
  | hinted_word
  | hinted_retreat(words: Int)

// A first hint gives away this many letters.
const hinted_letters = 2

// The bridge for an address that names none. It's chosen once, so it doesn't change at midnight.
var home = saves.unfinished() else BridgeName { strait: :sound, number: address.todays_number() }

pub var name = address.requested else @home
live saved = saves.find(@name)
pub var puzzle = build(@name)
pub var crossing = replay(@puzzle.bridge(), @saved?.moves else [])
pub var notice: Notice? = none
var chosen = Traveler.bear
var path = List<Int>()
var hints_taken: u32 = @saved?.hints else 0

// The crossing that the last hint came from.
var plan = List<Move>()

live atlas = Atlas(@puzzle.bridge())
pub live stranded = Traveler.all.filter(it => @atlas.is_stranded(@crossing, it))

// Whose turn it is. Unless the player says otherwise that's the heaviest, who needs the best ice.
// It's none once everyone is over.
pub live traveler = ([@chosen] + Traveler.all.reversed()).first_where(it => @crossing.may_move(it))

pub live draft = @traveler.map(it => Move { traveler: it, path: @path })
pub live score = Score(@puzzle, @crossing, @hints_taken)

task follow_address {
  restart on address.requested

  wanted = address.requested else @home
  if wanted == @name { return }
  @name = wanted
  @puzzle = build(wanted)
  restore()
}

// Another tab may be playing the same bridge.
task follow_saves {
  restart on @saved

  if @saved is some(game) and game != to_save() { restore() }
}

fn restore() {
  @hints_taken = @saved?.hints else 0
  resume_from(@saved?.moves else [])
}

fn resume_from(moves: [Move]) {
  @crossing = replay(@puzzle.bridge(), moves)
  @chosen = :bear
  @plan = []
  clear()
}

fn to_save() -> SavedGame {
  SavedGame {
    name: @name,
    moves: @crossing.moves,
    hints: @hints_taken,
    is_complete: @crossing.is_complete(),
  }
}

fn save() { saves.keep(to_save()) }

// Hints that have been taken still count, since they can't be unseen.
pub fn start_over() {
  resume_from([])
  save()
}

fn spell(slabs: [Int]) {
  @path = slabs
  @notice = none
}

pub fn clear() { spell([]) }
pub fn rub_out() { spell(@path.first_items(max(@path.size - 1, 0))) }

// The word so far is kept, as far as it would hold them.
pub fn choose(next: Traveler) {
  if not @crossing.may_move(next) {
    @notice = :unavailable(next)
    return
  }

  @chosen = next
  spell(@path[..@path.find_where(slab => not @crossing.can_carry(slab, next)) else @path.size])
}

// Returns false if the slab can't be part of the word.
pub fn press(slab: Int) -> Bool {
  move = @draft else return false
  spell(after_press(@crossing, move, slab) catch obstacle {
    @notice = :blocked(obstacle)
    return false
  })

  true
}

// Returns false if that leaves the word as it was.
pub fn drag_to(slab: Int) -> Bool {
  move = @draft else return false
  dragged = after_drag(@crossing, move, slab)
  if dragged == move.path { return false }
  spell(dragged)
  true
}

pub fn type_letter(letter: u8) {
  move = @draft else return
  if move.path.size == longest_word {
    @notice = :blocked(:too_long)
  } else if after_typing(@crossing, move, letter) is some(slabs) {
    spell(slabs)
    if same_letters(move.traveler).size > 1 { @notice = :has_other_paths }
  } else {
    @notice = :no_such_letter(letter)
  }
}

pub fn try_other_path() {
  paths = same_letters(@traveler else return)
  place = paths.find(@path) else return
  spell(paths[(place + 1) % paths.size])
  if paths.size > 1 { @notice = :has_other_paths }
}

fn same_letters(walker: Traveler) -> List<List<Int>> {
  paths_spelling(@crossing, walker, @crossing.bridge.letters(@path))
}

pub fn walk() {
  move = @draft else return
  if move.path.is_empty() { return }
  @crossing.walk(move) catch refusal {
    @notice = if refusal == :not_a_word { :not_a_word } else { none }
    return
  }

  clear()
  save()
}

pub fn undo() {
  @chosen = @crossing.moves.last()?.traveler else return
  @crossing.take_back()
  clear()
  save()
}

pub fn hint() {
  move = @draft else return
  if @notice is some(:hinted_word | :hinted_retreat(_)) { return }
  @hints_taken += 1
  save()
  advice = advise(@puzzle, @atlas, @crossing, @plan, move.traveler)
  @plan = advice.plan.moves
  if advice.kept < @crossing.moves.size {
    @notice = :hinted_retreat(@crossing.moves.size - advice.kept)
    return
  }

  next = @plan[advice.kept]
  start = next.path[..hinted_letters]
  has_started = @path.starts_with(start)
  @chosen = next.traveler
  @path = if has_started { next.path } else { start }
  @notice = if has_started { :hinted_word } else { :hinted_start(next.path.size) }
}
