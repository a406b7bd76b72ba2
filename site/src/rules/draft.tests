import ./samples { after, coats, end, hot, move, stand }

test "a word starts at the shore, or next to the traveler, on ice that holds them" {
  expect next_slabs(after([]), move(:bear, [])) == [0, 1, 2]
  expect next_slabs(after([move(:fox, hot)]), move(:fox, [])) == [0, 1, 4, 5, 6]
  expect next_slabs(after([]), move(:fox, [2, 4])) == [1, 3, 6, 7]
  expect next_slabs(after([]), move(:wolf, [2, 4])) == [1, 3, 6]
}

test "a press adds a slab, goes back to one, or starts again" {
  crossing = after([])
  expect after_press(crossing, move(:fox, [2, 4]), 3) == [2, 4, 3]
  expect after_press(crossing, move(:fox, [2, 4, 3]), 4) == [2, 4]
  expect after_press(crossing, move(:fox, [2, 4]), 0) == [0]
}

test "a press that can't be taken says why" {
  crossing = after([])
  expect after_press(crossing, move(:fox, []), 6) fails Obstacle.out_of_reach
  expect after_press(crossing, move(:fox, [2, 4]), 9) fails Obstacle.not_adjacent
  expect after_press(crossing, move(:wolf, [2, 4]), 7) fails Obstacle.too_thin(7)
  expect after_press(crossing, move(:fox, [0, 1, 2, 4, 3, 5, 6]), 8) fails Obstacle.too_long
}

test "a drag rubs out one letter at a time, and says why a slab can't be next" {
  crossing = after([])
  expect after_drag(crossing, move(:fox, hot), 6) == hot + [6]
  expect after_drag(crossing, move(:fox, hot), 4) == [2, 4]
  expect after_drag(crossing, move(:fox, hot), 2) fails Obstacle.repeated
  expect after_drag(crossing, move(:fox, hot), 12) fails Obstacle.not_adjacent
}

test "a draft is judged as it's spelled" {
  crossing = after([move(:fox, hot), move(:fox, end)])
  expect verdict(crossing, move(:hare, [])) == :empty
  expect verdict(crossing, move(:hare, [0, 3, 6])) == :unfinished
  expect verdict(crossing, move(:hare, [0, 3, 1])) == :dead_end
  expect verdict(crossing, move(:hare, hot)) == :spent
  expect verdict(crossing, move(:hare, stand)) == :ready
}

test "a slab sinks when it loses the last of its ice" {
  expect slabs_sunk(after([move(:bear, stand)]), move(:wolf, coats)) == 1
  expect slabs_sunk(after([move(:bear, stand)]), move(:fox, coats)) == 0
}

test "a typed letter keeps to the path so far if it can, and to ice that holds" {
  crossing = after([])
  expect paths_spelling(crossing, :fox, "HOAT") == [[2, 4, 6, 9], [2, 4, 6, 3]]
  expect after_typing(crossing, move(:fox, [2, 4, 6, 3]), 'E') == [2, 4, 6, 3, 5]
  expect after_typing(crossing, move(:fox, [2, 4, 6, 3]), 'R') == [2, 4, 6, 9, 7]
  expect after_typing(crossing, move(:wolf, [2, 4, 6, 3]), 'R') is none
}

test "a typed letter follows a hint, unless the player has taken another path" {
  crossing = after([])
  expect after_typing(crossing, move(:fox, [2, 4, 6]), 'T') == [2, 4, 6, 9]
  expect after_typing(crossing, move(:fox, [2, 4, 6]), 'T', hinted: [2, 4, 6, 3, 5]) == [2, 4, 6, 3]
  expect after_typing(crossing, move(:fox, [2, 4, 6, 9]), 'E', hinted: [2, 4, 6, 3, 5])
    == [2, 4, 6, 9, 11]
}
