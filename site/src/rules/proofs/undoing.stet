// Undo reverses the last change. The page never calls these: each plays the player's part, from any
// state of a game.
part of play

// A crossing is its bridge, its words in order, and its ice.
pub fn undoes_a_way_back(before: Play, way: WayBack) -> Bool {
  claim if way.fits(before.crossing) { result }

  if not way.fits(before.crossing) { return false }
  var play = before
  play.go_back(way)
  play.undo() and play.crossing == before.crossing
}

// The history is as it was too, so the next Undo reverses the change before that word.
pub fn undoes_a_word(before: Play) -> Bool {
  claim if before.is_ready() { result }

  var play = before
  play.walk()
    and play.undo()
    and play.crossing == before.crossing
    and play.history == before.history
}

// Each Undo takes back just one of the words that Walk again walked, until the game is as it was.
pub fn undoes_a_walk_again(before: Play) -> Bool {
  claim if before.rewalk() is not none { result }

  rewalk = before.rewalk() else return false
  var play = before
  if not play.walk_again() { return false }
  walked = copy play.crossing.moves
  for count in 0..rewalk.words.size {
    invariant play.crossing.moves == walked[..walked.size - count]
      and play.crossing.bridge == before.crossing.bridge
      and play.history == before.history

    if not play.undo() or play.crossing.moves != walked[..walked.size - count - 1] { return false }
  }

  play.crossing == before.crossing and play.history == before.history
}
