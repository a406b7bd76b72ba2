// The game that's being played, and the things that a player can do to it.
import ./address
import ./rules/atlas { Atlas }
import ./rules/crossing { Crossing }
import ./rules/party { Traveler }
import ./rules/play { Gesture, Play }
import ./rules/puzzle { BridgeName, Puzzle, build }
import ./rules/score { Score }
import ./saves { SavedGame }

// The bridge for an address that names none. It's chosen once, so it doesn't change at midnight.
var home = saves.unfinished() else BridgeName { strait: :sound, number: address.todays_number() }

pub var name = address.requested else @home
live saved = saves.find(@name)
pub var puzzle = build(@name)
var current = resumed(@puzzle, @saved)
var hints_taken: u32 = @saved?.hints else 0

pub live crossing = @current.crossing
pub live notice = @current.notice
pub live word = @current.word()
pub live off_ice = @current.off_ice
pub live is_ready = @current.is_ready()
pub live can_undo = @current.can_undo()
pub live rewalk = @current.rewalk()

// Both of these are none once everyone is over.
pub live draft = @current.draft()
pub live traveler = @draft?.traveler

live atlas = Atlas(@puzzle.bridge())
pub live stranded = Traveler.all.filter(it => @atlas.is_stranded(@crossing, it))
pub live score = Score(@puzzle, @crossing, @hints_taken)

task follow_address {
  restart on address.requested

  wanted = address.requested else @home
  if wanted == @name { return }
  @name = wanted
  @puzzle = build(wanted)
  restore()
}

// Another tab may be playing the same bridge.
task follow_saves {
  restart on @saved

  if @saved is some(game) and game != to_save() { restore() }
}

fn restore() {
  @hints_taken = @saved?.hints else 0
  @current = resumed(@puzzle, @saved)
}

fn resumed(puzzle: Puzzle, saved: SavedGame?) -> Play {
  saved?.resumed(puzzle.bridge()) else Play(Crossing(puzzle.bridge()))
}

fn to_save() -> SavedGame { SavedGame(@name, @current, @hints_taken) }

fn save() {
  saves.keep(to_save())
  address.pin(@name)
}

// Hints that have been taken still count, since they can't be unseen.
pub fn start_over() {
  @current = Play(Crossing(@puzzle.bridge()))
  save()
}

pub fn clear() { @current.clear() }
pub fn rub_out() { @current.rub_out() }
pub fn choose(next: Traveler) { @current.choose(next) }
pub fn press(slab: Int) -> Bool { @current.press(slab) }
pub fn drag_to(slab: Int, gesture: Gesture) -> Gesture { @current.drag_to(slab, gesture) }
pub fn type_letter(letter: Char) { @current.type_letter(letter) }
pub fn try_other_path() { @current.try_other_path() }

pub fn walk() {
  if @current.walk() { save() }
}

pub fn walk_again() {
  if @current.walk_again() { save() }
}

pub fn call_back(place: Int) {
  @current.go_back(:call_back(place))
  save()
}

pub fn follow_hint_back() {
  if @current.follow_hint_back() { save() }
}

pub fn undo() {
  if @current.undo() { save() }
}

pub fn hint() {
  if not @current.hint(@puzzle, @atlas) { return }
  @hints_taken = @hints_taken.saturating_add(1)
  save()
}
