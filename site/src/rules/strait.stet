// The three straits, which are the game's levels, and the outlines of their bridges.
import random { Rng }
import ./bridge { Cell }

// `spare` is the most ice that a slab gets beyond what the built-in routes need. It may get up to
// three less.
pub table Strait | title: Str    | summary: Str                            | spare: Int | spare_in_narrows: Int {
  sound          | "Still Sound" | "A short bridge, with ice to spare"     | 7          | 3
  reach          | "Gray Reach"  | "Longer, with one tight squeeze"        | 4          | 2
  jaws           | "The Jaws"    | "Two narrows, and very little to waste" | 3          | 1
}

// The narrows are the columns of this many slabs.
pub const narrows_width = 3

// How many slabs each column has, from the near shore to the far one.
pub fn Strait.widths(self) -> List<Int> {
  match self {
    :sound => [5, 6, 5, 4, 3, 4, 5, 6, 5]
    :reach => [6, 7, 6, 5, 4, 3, 4, 5, 6, 7, 6]
    :jaws => [6, 5, 4, 3, 4, 5, 6, 5, 4, 3, 4, 5, 6]
  }
}

// Each column is a slab wider or narrower than the last. It usually stays centered on that one, and
// now and then it drifts to one side, so that no two bridges have quite the same shape.
pub fn Strait.outline(self, edit rng: Rng) -> List<Cell> {
  widths = @widths()
  widest = widths.max() else panic("a strait has columns")
  var cells = List<Cell>(), middle = 0
  for column, width in widths {
    room = widest - width
    drifted = middle + 2 * rng.between(-1, 1)
    middle = (if rng.chance(0.5) { drifted } else { middle }).clamp(-room / 2 * 2, room / 2 * 2)
    for place in 0..width {
      cells.push(Cell { column: i16(column), row: i16(middle - (width - 1) + 2 * place) })
    }
  }

  cells
}
