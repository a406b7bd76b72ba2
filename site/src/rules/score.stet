// How a crossing went.
import ./crossing { Crossing }
import ./puzzle { Puzzle }

pub data Score { words: Int, par: Int, ice_left: Int, ice_at_first: Int, slabs_sunk: Int }

pub fn Score.new(puzzle: Puzzle, crossing: Crossing) -> Score {
  Score {
    words: crossing.moves.size,
    par: puzzle.par(),
    ice_left: crossing.ice.sum(),
    ice_at_first: crossing.bridge.slabs.sum(slab => Int(slab.thickness)),
    slabs_sunk: crossing.ice.count(left => left == 0),
  }
}
