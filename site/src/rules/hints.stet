// Taking a hint: how it's shown, and how it's followed. hint_memory.stet decides what it is.
part of play

// A first hint gives away this many letters.
const hinted_letters = 2

// Returns false if there's nothing more to tell.
pub fn Play.hint(edit self, puzzle: Puzzle, atlas: Atlas) -> Bool {
  require puzzle.bridge() == @crossing.bridge
  claim @crossing == old @crossing and @history == old @history and @off_ice.is_empty()
  claim result
    == ((old self).draft() is not none
      and old @notice is not some(:hinted_word | :hinted_way_back(_)))

  // What's shown and remembered is just the next hint, so its claims hold for the player.
  claim if result and (old self).draft() is some(move) {
    hint = (old @hints).next_hint(puzzle, atlas, @crossing, move.traveler)
    @hints == hint.memory and match hint.way_back {
      some(way) => @notice == :hinted_way_back(way)
      none => @notice is some(:hinted_start(_) | :hinted_word)
    }
  }

  @off_ice = []
  move = @draft() else return false
  if @notice is some(:hinted_word | :hinted_way_back(_)) { return false }
  Hint { way_back, memory } = @hints.next_hint(puzzle, atlas, @crossing, move.traveler)
  @hints = memory
  @notice = way_back.map(way => Notice.hinted_way_back(way))
  if way_back is none { @give_letters() }
  true
}

// Spells the start of the plan's next word, or all of it if the player has that start already.
fn Play.give_letters(edit self) {
  proved require not @crossing.is_complete() and @off_ice.is_empty()
  proved require follows(@crossing, @crossing.moves.size, @hints.plan)

  next = @hints.plan[@crossing.moves.size]
  proof allows_next(@crossing, @hints.plan)
  start = next.path[..hinted_letters]
  has_started = @path.starts_with(start)
  @chosen = next.traveler
  @path = if has_started { next.path } else { start }
  @notice = if has_started { :hinted_word } else { :hinted_start(next.path.size) }
}

// The plan's next move, if the plan gets everyone over from here and it's that traveler's turn.
spec fn hinted_move(crossing: Crossing, chosen: Traveler, plan: [Move]) -> Move? {
  claim if result is some(next) { next.path.size >= 3 }

  next = try plan.get(crossing.moves.size)
  is_way_on = gets_all_over(crossing.bridge, plan) and plan.starts_with(crossing.moves)
  if is_way_on and whose_turn(crossing, chosen) == next.traveler { next } else { none }
}

// Goes back as the hint that's showing says. Returns false if there's no such hint.
pub fn Play.follow_hint_back(edit self) -> Bool {
  claim if old @notice is some(:hinted_way_back(way)) {
    result
      and @crossing.moves == way.keeps(old @crossing)
      and @history.before_way_back(@crossing) == old @crossing
      and @history.adds_one_to(old @history)
      and @hints == old @hints
  } else {
    not result and self == old self
  }

  some(:hinted_way_back(way)) = @notice else return false
  @go_back(copy way)
  true
}

pub fn Play.hints_to_save(self) -> SavedHints {
  has_letters = @notice is some(:hinted_start(_) | :hinted_word)
  SavedHints { memory: @hints, hinted: if has_letters { @draft()?.traveler } else { none } }
}
