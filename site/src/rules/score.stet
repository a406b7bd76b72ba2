// How a crossing went.
import ./crossing { Crossing }
import ./puzzle { Puzzle }

pub data Score {
  words: Int,
  par: Int,
  hints: Int,
  ice_left: Int,
  ice_at_first: Int,
  slabs_sunk: Int,
}

pub fn Score.new(puzzle: Puzzle, crossing: Crossing, hints: Int) -> Score {
  Score {
    words: crossing.moves.size,
    par: puzzle.par(),
    hints,
    ice_left: crossing.ice.sum(),
    ice_at_first: crossing.bridge.slabs.sum(slab => Int(slab.thickness)),
    slabs_sunk: crossing.ice.count(left => left == 0),
  }
}

// What a finished crossing can earn.
pub table Star | title: Str {
  across       | "All across"
  par          | "Par or under"
  unaided      | "No hints"
}

pub fn Score.earns(self, star: Star) -> Bool {
  match star {
    :across => true
    :par => @words <= @par
    :unaided => @hints == 0
  }
}
