// Undo reverses the last change. The page never calls these: each plays the player's part, from any
// state of a game.
part of play

// A crossing is its bridge, its words in order, and its ice.
pub fn undoes_a_call_back(before: Play, way: WayBack) -> Bool {
  claim if way.fits(before.crossing) { result }

  if not way.fits(before.crossing) { return false }
  var play = before
  play.go_back(way)
  play.undo() and play.crossing == before.crossing
}

// The history is as it was too, so the next Undo reverses the change before that word.
pub fn undoes_a_word(before: Play) -> Bool {
  claim if before.is_ready() { result }

  var play = before
  play.walk()
    and play.undo()
    and play.crossing == before.crossing
    and play.history == before.history
}
