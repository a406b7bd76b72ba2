// A bridge as it was before anyone set foot on it. A slab is named by its place in `slabs`, and a
// path is a list of those.

// The slabs are hexagons, in columns that run from the near shore to the far one. Each column is
// half a slab out of line with the next, so rows are counted in half slabs.
pub data Cell { column: i16, row: i16 }

pub fn Cell.touches(self, other: Cell) -> Bool {
  claim result == match (other.column - @column, other.row - @row) {
    (0, -2 | 2) | (-1 | 1, -1 | 1) => true
    else => false
  }

  columns_apart = (Int(@column) - other.column).abs()
  rows_apart = (Int(@row) - other.row).abs()
  (columns_apart == 0 and rows_apart == 2) or (columns_apart == 1 and rows_apart == 1)
}

pub data Slab { cell: Cell, letter: u8, thickness: Size }

pub data Bridge { last_column: Int, slabs: List<Slab> }

pub fn Bridge.all_slabs(self) -> List<Int> { List.filled_by(@slabs.size, slab => slab) }

pub fn Bridge.has(self, slab: Int) -> Bool { 0 <= slab < @slabs.size }

pub fn Bridge.are_neighbors(self, a: Int, b: Int) -> Bool {
  @has(a) and @has(b) and @slabs[a].cell.touches(@slabs[b].cell)
}

pub fn Bridge.is_by_near_shore(self, slab: Int) -> Bool {
  @has(slab) and @slabs[slab].cell.column == 0
}

pub fn Bridge.is_by_far_shore(self, slab: Int) -> Bool {
  @has(slab) and @slabs[slab].cell.column == @last_column
}

// Whether a path ends where a traveler can step ashore.
pub fn Bridge.lands(self, path: [Int]) -> Bool {
  path.size > 0 and @is_by_far_shore(path[path.size - 1])
}

pub fn Bridge.letters(self, path: [Int]) -> List<u8> {
  path.map(slab => if @has(slab) { @slabs[slab].letter } else { '?' })
}

pub fn Bridge.word(self, path: [Int]) -> Text { @letters(path).utf8_lossy() }
