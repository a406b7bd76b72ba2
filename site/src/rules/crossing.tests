import ./samples { after, ant, coats, cot, end, hot, move, small_bridge, stand }

test "a slab touches the six around it" {
  bridge = small_bridge()
  expect bridge.all_slabs().filter(slab => bridge.are_neighbors(6, slab)) == [3, 4, 5, 7, 8, 9]
  expect bridge.all_slabs().filter(slab => bridge.are_neighbors(0, slab)) == [1, 3]
}

test "each step costs a slab the traveler's weight" {
  played = after([move(:bear, stand), move(:fox, hot), move(:fox, ant)])
  expect played.ice == [4, 9, 7, 8, 7, 6, 1, 2, 8, 3, 4, 9, 9]
}

test "a slab carries a weight equal to its thickness, and no more" {
  played = after([move(:bear, stand)])
  expect played.refusal(move(:reindeer, coats)) == :too_thin(6)
  expect played.refusal(move(:wolf, coats)) is none
  expect after([move(:bear, stand), move(:wolf, coats)]).refusal(move(:hare, [0, 3, 6, 7]))
    == :too_thin(6)
}

test "a first word starts at the near shore, and a later one next to the last" {
  expect after([]).refusal(move(:fox, end)) == :out_of_reach
  played = after([move(:fox, hot)])
  expect played.walker() == Footing { traveler: :fox, slab: 3 }
  expect played.refusal(move(:fox, end)) is none
  expect played.refusal(move(:fox, [8, 11, 9])) == :out_of_reach  // NET is two slabs away.
  expect played.refusal(move(:fox, [3, 5, 8])) == :out_of_reach   // TEN starts underfoot.
}

test "a word is spelled through neighbors, with no slab twice" {
  expect after([]).refusal(move(:fox, [1, 6, 3])) == :broken_path     // CAT has a gap.
  expect after([]).refusal(move(:fox, [0, 3, 6, 3])) == :broken_path  // STAT has one T.
  expect after([]).refusal(move(:fox, [0, 3, 99])) == :broken_path
  expect after([]).refusal(move(:fox, [0, 3, 5])) == :not_a_word
  expect after([]).refusal(move(:fox, [])) == :not_a_word
}

test "a word is spent for the whole party" {
  played = after([move(:fox, hot), move(:fox, end)])
  expect played.refusal(move(:hare, hot)) == :spent
  expect played.refusal(move(:hare, cot)) is none
}

test "travelers go one at a time, and once each" {
  expect after([move(:fox, hot)]).refusal(move(:hare, end)) == :out_of_turn
  played = after([move(:fox, hot), move(:fox, end)])
  expect played.is_across(:fox) and played.walker() is none and not played.is_complete()
  expect played.refusal(move(:fox, cot)) == :out_of_turn
}

test "passing by the far shore doesn't land a traveler" {
  played = after([move(:fox, [0, 3, 6, 7]), move(:fox, [9, 11, 8])])  // STAR, and then TEN.
  expect not played.is_across(:fox) and played.walker() == Footing { traveler: :fox, slab: 8 }
}

test "taking a word back restores the ice and the word" {
  var played = after([move(:bear, stand), move(:fox, hot)])
  played.take_back()
  expect played == after([move(:bear, stand)])
  played.take_back()
  played.take_back()
  expect played == after([])
}

test "a replay stops at the first move that's refused" {
  moves = [move(:bear, stand), move(:reindeer, coats), move(:fox, hot)]
  expect replay(small_bridge(), moves).moves == moves[..1]
}
