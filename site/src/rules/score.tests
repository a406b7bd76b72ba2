fn stars(words: Int, hints: Int) -> List<Star> {
  score = Score { words, par: 12, hints, ice_left: 0, ice_at_first: 0, slabs_sunk: 0 }
  Star.all.filter(star => score.earns(star))
}

expect stars(12, 0) == [:across, :par, :unaided]
expect stars(13, 0) == [:across, :unaided]
expect stars(11, 1) == [:across, :par]
