// Every word that the rules allow can be entered and walked, on each of its paths, in each of the
// three ways. The page never calls these: each plays the player's part, from any state of a game.
part of play

pub fn can_be_tapped(before: Play, move: Move) -> Bool {
  claim if before.crossing.allows(move) { result }
  claim never panics
  claim terminates

  var play = made_ready(before, move.traveler)
  for count, slab in move.path {
    invariant if before.crossing.allows(move) {
      play.is_spelling(before.crossing, move.traveler, move.path[..count])
    }

    proof if before.crossing.allows(move) { next_step_is_open(before.crossing, move, count) }
    if not play.press(slab) { return false }
  }

  walks(play, before.crossing, move)
}

pub fn can_be_dragged(before: Play, move: Move) -> Bool {
  claim if before.crossing.allows(move) { result }
  claim never panics
  claim terminates

  var play = made_ready(before, move.traveler)
  for count, slab in move.path {
    invariant if before.crossing.allows(move) {
      play.is_spelling(before.crossing, move.traveler, move.path[..count])
    }

    proof if before.crossing.allows(move) { next_step_is_open(before.crossing, move, count) }
    was_taken = if count == 0 { play.press(slab) } else { play.drag_to(slab, :drag) == :drag }

    // The pointer goes on moving while it's over a slab.
    if not was_taken or play.drag_to(slab, :drag) != :drag { return false }
  }

  walks(play, before.crossing, move)
}

// The letters are typed, and then the arrow key is pressed until the path is the right one.
pub fn can_be_typed(before: Play, move: Move) -> Bool {
  claim if before.crossing.allows(move) { result }
  claim never panics
  claim terminates

  var play = made_ready(before, move.traveler)
  letters = before.crossing.bridge.letters(move.path)
  for count, letter in letters {
    invariant if before.crossing.allows(move) {
      play.is_spelling(before.crossing, move.traveler, play.path)
        and before.crossing.bridge.letters(play.path) == letters[..count]
    }

    prove if before.crossing.allows(move) {
      spells(before.crossing, move.traveler, move.path[..count + 1], letters[..count + 1])
    }

    play.type_letter(Char(letter))
  }

  paths = paths_spelling(before.crossing, move.traveler, letters)
  to = paths.find(move.path) else return false
  var place = paths.find(play.path) else return false
  while place != to {
    invariant 0 <= place < paths.size
    invariant if before.crossing.allows(move) {
      play.is_spelling(before.crossing, move.traveler, paths[place])
    }

    decreases if place <= to { to - place } else { to + paths.size - place }

    play.try_other_path()
    place = (place + 1) % paths.size
  }

  walks(play, before.crossing, move)
}

spec fn Play.is_spelling(self, crossing: Crossing, traveler: Traveler, path: [Int]) -> Bool {
  @crossing == crossing
    and whose_turn(@crossing, @chosen) == traveler
    and @path == path
    and @off_ice.is_empty()
}

fn made_ready(take play: Play, traveler: Traveler) -> Play {
  claim if (old play).crossing.may_move(traveler) {
    result.is_spelling((old play).crossing, traveler, [])
  }

  play.clear()
  play.choose(traveler)
  play
}

fn walks(take play: Play, crossing: Crossing, move: Move) -> Bool {
  claim if crossing.allows(move) and (old play).is_spelling(crossing, move.traveler, move.path) {
    result
  }

  play.walk() and play.crossing.moves == crossing.moves + [move]
}

proof fn next_step_is_open(crossing: Crossing, move: Move, count: Int) {
  require crossing.allows(move) and 0 <= count < move.path.size
  claim move.path[..count] + [move.path[count]] == move.path[..count + 1]
  claim is_open_path(crossing, move.traveler, move.path[..count] + [move.path[count]])
}
