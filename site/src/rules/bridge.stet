// A bridge as it was before anyone set foot on it. A slab is named by its place in `slabs`, and a
// path is a list of those.

// The slabs are hexagons, in columns that run from the near shore to the far one. Each column is
// half a slab out of line with the next, so rows are counted in half slabs.
pub data Cell { column: i16, row: i16 }

pub fn Cell.touches(self, other: Cell) -> Bool {
  claim result == match (other.column - @column, other.row - @row) {
    (0, -2 | 2) | (-1 | 1, -1 | 1) => true
    else => false
  }

  columns_apart = (Int(@column) - other.column).abs()
  rows_apart = (Int(@row) - other.row).abs()
  (columns_apart == 0 and rows_apart == 2) or (columns_apart == 1 and rows_apart == 1)
}

pub data Slab { cell: Cell, letter: u8, thickness: Size }

pub data Bridge { last_column: Int, slabs: List<Slab> }

// The rules' claims and their code both call the functions below. So each has a claim that calls
// none of the others, or one slip would change both sides.

pub fn Bridge.all_slabs(self) -> List<Int> {
  claim result == range_list(0, @slabs.size)

  List.filled_by(@slabs.size, slab => slab)
}

pub fn Bridge.has(self, slab: Int) -> Bool {
  claim result == (@slabs.get(slab) is not none)

  0 <= slab < @slabs.size
}

pub fn Bridge.are_neighbors(self, a: Int, b: Int) -> Bool {
  claim result
    == (@slabs.get(a) is some(from) and @slabs.get(b) is some(to) and share_a_side(from, to))

  @has(a) and @has(b) and @slabs[a].cell.touches(@slabs[b].cell)
}

// Their middles are one slab apart. A row is 1/2 of that, and a column is √3/2.
spec fn share_a_side(a: Slab, b: Slab) -> Bool {
  (columns, rows) = (a.cell.column - b.cell.column, a.cell.row - b.cell.row)
  3 * columns * columns + rows * rows == 4
}

pub fn Bridge.is_by_near_shore(self, slab: Int) -> Bool {
  claim result == (@slabs.get(slab) is some(found) and found.cell.column == 0)

  @has(slab) and @slabs[slab].cell.column == 0
}

pub fn Bridge.is_by_far_shore(self, slab: Int) -> Bool {
  claim result == (@slabs.get(slab) is some(found) and found.cell.column == @last_column)

  @has(slab) and @slabs[slab].cell.column == @last_column
}

// Whether a path ends where a traveler can step ashore.
pub fn Bridge.lands(self, path: [Int]) -> Bool {
  claim result
    == (path.last() is some(end)
      and @slabs.get(end) is some(found)
      and found.cell.column == @last_column)

  path.size > 0 and @is_by_far_shore(path[path.size - 1])
}

pub fn Bridge.letters(self, path: [Int]) -> List<u8> {
  claim result.size == path.size
  claim every i, slab in path { result[i] == (@slabs.get(slab)?.letter else '?') }

  path.map(slab => if @has(slab) { @slabs[slab].letter } else { '?' })
}

pub fn Bridge.word(self, path: [Int]) -> Text {
  claim if is_utf8(@letters(path)) { result == @letters(path) }

  @letters(path).utf8_lossy()
}
