import ../rules/samples { after, coats, hot, move, stand }

test "the ice thins a slab at a time, as each hop lands" {
  crossing = after([move(:fox, hot)])
  var motion = Motion.settled(after([]))
  expect motion.advance(crossing, 0.1).is_empty() and motion.ice(crossing) == after([]).ice
  expect motion.advance(crossing, 0.1).map(splash => splash.hop.slab) == [2]
  expect motion.ice(crossing)[2..5] == [7, 15, 9]
  expect motion.journey(crossing, :fox).underway?.slab == 4
  expect motion.journey(crossing, :bear) == Journey { done: [], underway: none }

  _ = motion.advance(crossing, 5.0)
  expect motion.has_caught_up(crossing) and motion.ice(crossing) == crossing.ice
}

test "a slab sinks under the hop that takes the last of it, and a landing is a hop too" {
  crossing = after([move(:bear, stand), move(:wolf, coats)])
  var motion = Motion.settled(after([]))
  landings = motion.advance(crossing, 60.0)
  expect landings.size == 12 and landings[5].hop.slab is none
  expect landings.filter(it => it.has_sunk).map(it => it.hop)
    == [Hop { traveler: :wolf, slab: 6, letter: 2 }]
}

test "an Undo in the middle of a walk leaves the picture as the rules have it" {
  var motion = Motion.settled(after([]))
  _ = motion.advance(after([move(:bear, stand)]), 0.5)
  expect motion.advance(after([]), 0.02).is_empty()
  expect motion == Motion.settled(after([]))
}

test "when a call back is undone, nobody else is shown walking their words again" {
  before = after([move(:bear, stand), move(:wolf, coats)])
  var motion = Motion.settled(after([]))
  _ = motion.advance(after([move(:wolf, coats)]), each(0.5, 60.0))
  expect motion.advance(before, 0.02).is_empty() and motion == Motion.settled(before)
}
