// What a player who takes the hints can rely on. The page never calls these: each plays the
// player's part, from any state of a game.
part of play

// "Everyone can still get across if you walk this" is true whenever it's showing.
pub fn keeps_its_promise(shown: Play) -> Bool {
  claim if shown.notice == :hinted_word { result }

  var play = shown
  proof if shown.notice == :hinted_word { allows_next(shown.crossing, shown.hints.plan) }
  if not play.walk() { return false }
  whole = replay(shown.crossing.bridge, shown.hints.plan)
  whole.is_complete() and whole.moves.starts_with(play.crossing.moves)
}

// Once a hinted word is walked, the next hint goes on from there, whoever is chosen.
pub fn goes_on_after_its_word(shown: Play, puzzle: Puzzle, atlas: Atlas, next: Traveler) -> Bool {
  claim if shown.notice == :hinted_word { result }

  var play = shown
  proof if shown.notice == :hinted_word { allows_next(shown.crossing, shown.hints.plan) }
  if not play.walk() { return false }
  play.choose(next)
  hint_goes_on(play, puzzle, atlas)
}

// The next hint also goes on if the player types the rest of the word, or all of it.
pub fn goes_on_after_typing_its_word(shown: Play, puzzle: Puzzle, atlas: Atlas) -> Bool {
  spec has_begun = hinted_move(shown.crossing, shown.chosen, shown.hints.plan) is some(next)
    and next.path.starts_with(shown.path)
    and shown.off_ice.is_empty()
  claim if has_begun { result }
  claim if shown.notice is some(:hinted_start(_)) { result }

  move = shown.hints.plan.get(shown.crossing.moves.size) else return false
  letters = shown.crossing.bridge.letters(move.path)
  var play = shown
  proof if has_begun { allows_next(shown.crossing, shown.hints.plan) }
  for count in shown.path.size..letters.size {
    invariant if has_begun {
      play.hints.plan == shown.hints.plan
        and play.is_spelling(shown.crossing, move.traveler, move.path[..count])
    }

    prove if has_begun {
      spells(shown.crossing, move.traveler, move.path[..count + 1], letters[..count + 1])
    }

    prove if has_begun {
      shown.crossing.bridge.letters(play.path) + [letters[count]] == letters[..count + 1]
        and play.hints.planned_path(play.crossing) == move.path
    }

    play.type_letter(Char(letters[count]))
  }

  play.walk() and hint_goes_on(play, puzzle, atlas)
}

// Going back as a hint says is enough.
pub fn goes_on_after_a_way_back(shown: Play, puzzle: Puzzle, atlas: Atlas) -> Bool {
  claim if shown.notice is some(:hinted_way_back(_)) { result }

  var play = shown
  play.follow_hint_back() and hint_goes_on(play, puzzle, atlas)
}

// Whether the next hint gives some letters, unless nobody is left to move.
fn hint_goes_on(take play: Play, puzzle: Puzzle, atlas: Atlas) -> Bool {
  claim if follows((old play).crossing, (old play).crossing.moves.size, (old play).hints.plan)
      and (old play).notice is none | some(:unavailable(_)) {
    result
  }

  play.draft() is none
    or (play.hint(puzzle, atlas) and play.notice is some(:hinted_start(_) | :hinted_word))
}

// What may come between two hints on the same words.
pub type Interruption = escape | press(slab: Int) | reload | going_back_and_undoing

// Asking again gets the same word or the same way back.
pub fn gives_the_same_hint(
  before: Play,
  puzzle: Puzzle,
  atlas: Atlas,
  between: Interruption,
) -> Bool {
  claim result

  var play = before
  play.clear()
  if not play.hint(puzzle, atlas) { return true }
  first = copy play
  match between {
    :escape => play.clear()
    :press(slab) => _ = play.press(slab)
    :reload => play = Play(first.crossing, hints: first.hints_to_save())
    :going_back_and_undoing => if play.follow_hint_back() { _ = play.undo() }
  }

  play.clear()
  play.hint(puzzle, atlas) and play.answer() == first.answer()
}

type Answer = word(Move?) | way_back(WayBack)

fn Play.answer(self) -> Answer {
  if @notice is some(:hinted_way_back(way)) { return :way_back(way) }
  :word(@hints.plan.get(@crossing.moves.size))
}
