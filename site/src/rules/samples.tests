// The two bridges that most tests play on: the game's first, and one that's small enough to work
// out by hand.
import codec
import sha256
import ./bridge { Bridge, Cell, Slab }
import ./crossing { Crossing, Move, replay }
import ./party { Traveler }
import ./puzzle { BridgeName, build }

// player.tests has a map of this bridge.
pub const sound_1 = BridgeName { strait: :sound, number: 1 }
pub const first_puzzle = build(sound_1)
pub const first_bridge: Bridge = first_puzzle.bridge()

// The finished crossing that it was built from.
pub const first_routes: Crossing = first_puzzle.solution

// Each slab is shown as its number, its letter and its thickness.
//
//     0 S 9            5 E 6             10 D 9
//            3 T 15            8 N 15
//     1 C 9            6 A 8             11 E 9
//            4 O 9             9 T 5
//     2 H 9            7 R 2             12 S 9
pub fn small_bridge() -> Bridge {
  Bridge {
    last_column: 4,
    slabs: [
      slab(0, 0, 'S', 9), slab(0, 2, 'C', 9), slab(0, 4, 'H', 9),
      slab(1, 1, 'T', 15), slab(1, 3, 'O', 9),
      slab(2, 0, 'E', 6), slab(2, 2, 'A', 8), slab(2, 4, 'R', 2),
      slab(3, 1, 'N', 15), slab(3, 3, 'T', 5),
      slab(4, 0, 'D', 9), slab(4, 2, 'E', 9), slab(4, 4, 'S', 9),
    ],
  }
}

fn slab(column: i16, row: i16, letter: u8, thickness: Size) -> Slab {
  Slab { cell: Cell { column, row }, letter, thickness }
}

pub const stand: List<Int> = [0, 3, 6, 8, 10]
pub const coats: List<Int> = [1, 4, 6, 9, 12]
pub const hot: List<Int> = [2, 4, 3]
pub const cot: List<Int> = [1, 4, 3]
pub const end: List<Int> = [5, 8, 10]
pub const ant: List<Int> = [6, 8, 9]

pub fn move(traveler: Traveler, path: [Int]) -> Move { Move { traveler, path } }

// The small bridge after these moves, all of which have to be allowed.
pub fn after(moves: [Move]) -> Crossing {
  played = replay(small_bridge(), moves)
  expect played.moves == moves
  played
}

// A short stand-in for lines that are too many to write out in a test.
pub fn fingerprint(lines: [Text]) -> Text { codec.hex(sha256.sha256(lines.join("\n"))[..8]) }
