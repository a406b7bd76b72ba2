// Where things go on a canvas of a given size. The party crosses from left to right, or from top
// to bottom on an upright screen.
import ../rules/bridge { Bridge }
import ./point { Point }

// Distances on the strait are in slab radii: `along` from the middle of the first column, and
// `across` from the middle of the bridge.
const column_pitch = 1.5
const row_pitch = 0.866

// The strait is seen from a little way off, which flattens it.
pub const tilt = 0.94

pub type Side = near | far

pub data Layout {
  width: F64,
  height: F64,
  is_upright: Bool,
  horizon: F64,
  // A slab's radius, in pixels.
  radius: F64,
  origin: Point,
  // How far along the last column is.
  span: F64,
}

pub fn Layout.new(bridge: Bridge, width: F64, height: F64) -> Layout {
  is_upright = height > width
  span = F64(bridge.last_column) * column_pitch
  outer_row = bridge.slabs.map(slab => Int(slab.cell.row).abs()).max() else 0
  breadth = 2.0 * F64(outer_row + 1) * row_pitch + 0.5
  if is_upright {
    radius = min(width / breadth, height / ((span + 6.2) * tilt))
    origin = Point { x: width / 2.0, y: (height - (span - 0.5) * tilt * radius) / 2.0 }
    return Layout { width, height, is_upright, horizon: 0.0, radius, origin, span }
  }

  radius = min(width / (span + 6.4), 0.84 * height / (breadth * tilt))
  horizon = 0.8 * (height - breadth * tilt * radius)
  origin = Point { x: (width - span * radius) / 2.0, y: (horizon + height) / 2.0 }
  Layout { width, height, is_upright, horizon, radius, origin, span }
}

// How far something moves on the canvas when it goes this far on the strait.
pub fn Layout.offset(self, along: F64, across: F64) -> Point {
  (x, y) = if @is_upright { (across, along) } else { (along, across) }
  Point { x, y: y * tilt } * @radius
}

pub fn Layout.at(self, along: F64, across: F64) -> Point { @origin + @offset(along, across) }

// A place that's `inland` from the middle of the column by that shore.
pub fn Layout.ashore(self, side: Side, inland: F64, across: F64) -> Point {
  @at(if side == :near { -inland } else { @span + inland }, across)
}

// The place that's as far along as one point, and as far across as another.
pub fn Layout.corner(self, along: Point, across: Point) -> Point {
  if @is_upright { Point { x: across.x, y: along.y } } else { Point { x: along.x, y: across.y } }
}

pub fn Layout.center(self, bridge: Bridge, slab: Int) -> Point {
  cell = bridge.slabs[slab].cell
  @at(F64(cell.column) * column_pitch, F64(cell.row) * row_pitch)
}

// The nearest slab, if its middle is within `reach` radii.
pub fn Layout.slab_at(self, bridge: Bridge, point: Point, reach: F64) -> Int? {
  slab = try bridge.all_slabs().min_by(it => (@center(bridge, it) - point).length())
  if (@center(bridge, slab) - point).length() <= reach * @radius { slab } else { none }
}
