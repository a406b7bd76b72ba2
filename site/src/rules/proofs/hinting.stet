// "Everyone can still get across if you walk this" is true whenever it's showing.
part of play

// The page never calls this, which walks the word and then the rest of the plan.
pub fn keeps_its_promise(shown: Play) -> Bool {
  claim if shown.notice == :hinted_word { result }

  var play = shown
  proof if shown.notice == :hinted_word { allows_next(shown.crossing, shown.plan) }
  if not play.walk() { return false }
  whole = replay(shown.crossing.bridge, shown.plan)
  whole.is_complete() and whole.moves.starts_with(play.crossing.moves)
}
