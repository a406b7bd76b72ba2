// Builds a bridge from five routes, so that there's always a way to get everyone over.
import random { Rng }
import time { Date }
import ./bridge { Bridge, Cell, Slab }
import ./crossing { Crossing, Move, replay }
import ./party { Traveler }
import ./sketch { Sketch }
import ./strait { Strait, narrows_width }

pub const last_bridge_number = 99_999
pub type BridgeNumber = Int where 1 <= it <= last_bridge_number

// The same name always gives the same bridge.
pub data BridgeName { strait: Strait, number: BridgeNumber }

pub fn BridgeName.title(self) -> Text { "{@strait.title}, bridge {@number}" }

// Each day has its own bridges, and this day had the first.
const first_day: Date = Date.of(2027, 1, 1) else panic("that's a date")

pub fn number_for_day(day: Date) -> BridgeNumber {
  (Int(day.day_number()) - first_day.day_number()).floor_mod(last_bridge_number) + 1
}

// A bridge comes with the crossing that it was built from, which has kept all of the rules.
pub type Puzzle { pub readonly solution: Crossing }
  claim @solution.is_complete()

pub fn Puzzle.bridge(self) -> read Bridge { @solution.bridge }

// How many words the built-in routes take.
pub fn Puzzle.par(self) -> Int { @solution.moves.size }

// Letters are drawn from these, so one that's repeated is likelier.
const easy_letters = "AAEEEIORST"
const filler_letters = "AAAABCDDEEEEEEGHIIILLMNNOOOPRRRSSSSTTTU"

pub fn build(name: BridgeName) -> Puzzle {
  var rng = random.stream(name.number, Int(name.strait))
  loop {
    if try_to_build(name.strait, edit rng) is some(puzzle) { return puzzle }
  }
}

fn try_to_build(strait: Strait, edit rng: Rng) -> Puzzle? {
  cells = strait.outline(edit rng)
  letters = cells.map(cell => if is_in_narrows(strait, cell) {
    rng.choice(easy_letters.bytes)
  } else {
    none
  })

  var sketch = Sketch(cells, letters, edit rng)
  for traveler in rng.sample(Traveler.all, Traveler.all.size) {
    if not sketch.add_route(traveler, edit rng) { return none }
  }

  slabs = List.filled_by(cells.size, slab => Slab {
    cell: cells[slab],
    letter: sketch.letters[slab] else filler_letters[rng.below(filler_letters.size)],
    // A slab that no route uses still gets some ice, so that a new bridge has no holes.
    thickness: max(load(sketch.moves, slab) + spare_ice(strait, cells[slab], edit rng), 1),
  })

  solution = replay(Bridge { last_column: strait.widths().size - 1, slabs }, sketch.moves)
  if solution.is_complete() { Puzzle { solution } } else { none }
}

fn is_in_narrows(strait: Strait, cell: Cell) -> Bool {
  strait.widths()[cell.column] == narrows_width
}

// The weight that the routes put on a slab.
fn load(moves: [Move], slab: Int) -> Int {
  moves.filter(move => move.path.has(slab)).sum(move => Int(move.traveler.weight))
}

fn spare_ice(strait: Strait, cell: Cell, edit rng: Rng) -> Int {
  most = if is_in_narrows(strait, cell) { strait.spare_in_narrows } else { strait.spare }
  rng.between(max(most - 3, 0), most)
}
