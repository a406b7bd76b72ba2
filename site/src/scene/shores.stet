// Where things go on the two shores. From the water inland, each has its edge, five berths for the
// travelers, and a forest. The far one also has a lane for each trail, and the cabin.
import ../rules/crossing { Crossing }
import ../rules/party { Traveler }
import ./figures { full_size, small_size }
import ./layout { Layout, Side }
import ./point { Point }

// The measures below have to fit together. They're in slab radii, and count inland from the middle
// of the column by that shore, or across from the middle of the bridge.

// The edge is ragged, and anywhere up to `raggedness` further inland.
pub const water_edge = 1.08
pub const raggedness = 0.16

// The lanes run between the last slabs and the travelers, and the hare's is the first.
const first_lane = 1.12

// The measures that depend on the screen's shape.
data Measures {
  near_berths: F64,
  near_forest: F64,
  lane_gap: F64,
  far_berths: F64,
  far_forest: F64,
  // How large a traveler is drawn once they're across.
  far_size: F64,
  cabin_inland: F64,
  // These three run across a shore.
  middle_berth: F64,
  berth_gap: F64,
  cabin_across: F64,
}

const wide = Measures {
  near_berths: 2.05,
  near_forest: 3.05,
  lane_gap: 0.12,
  far_berths: 2.35,
  far_forest: 3.05,
  far_size: full_size,
  cabin_inland: 2.35,
  middle_berth: 1.2,
  berth_gap: 1.7,
  cabin_across: -3.9,
}

// Here the heads of those who are across point at the bridge. So they stand further back and are
// drawn smaller, to leave the lanes room, and the forest makes way for them.
const upright = Measures {
  near_berths: 1.6,
  near_forest: 3.05,
  lane_gap: 0.08,
  far_berths: 2.7,
  far_forest: 4.05,
  far_size: small_size,
  cabin_inland: 2.6,
  middle_berth: 0.0,
  berth_gap: 1.6,
  cabin_across: 4.5,
}

fn measures(layout: Layout) -> read Measures {
  if layout.is_upright { upright } else { wide }
}

// How far inland the first trees are.
pub fn forest_edge(layout: Layout, side: Side) -> F64 {
  if side == :near { measures(layout).near_forest } else { measures(layout).far_forest }
}

pub fn far_size(layout: Layout) -> F64 { measures(layout).far_size }

fn berth(layout: Layout, side: Side, place: Int) -> Point {
  shore = measures(layout)
  inland = if side == :near { shore.near_berths } else { shore.far_berths }
  layout.ashore(side, inland, shore.berth_gap * F64(place - 2) + shore.middle_berth)
}

// They wait in order of weight.
pub fn near_berth(layout: Layout, traveler: Traveler) -> Point {
  berth(layout, :near, Int(traveler))
}

// How far inland a trail runs along the far shore.
pub fn shore_lane(layout: Layout, traveler: Traveler) -> F64 {
  first_lane + measures(layout).lane_gap * F64(Int(traveler))
}

pub fn cabin_place(layout: Layout) -> Point {
  layout.ashore(:far, measures(layout).cabin_inland, measures(layout).cabin_across)
}

// Each arrival takes the free place that's closest, and keeps it.
pub fn far_berth(layout: Layout, crossing: Crossing, traveler: Traveler) -> Point? {
  var free = List.filled_by(Traveler.all.size, place => berth(layout, :far, place))
  for move in crossing.moves.filter(it => crossing.bridge.lands(it.path)) {
    landing = layout.center(crossing.bridge, move.path[move.path.size - 1])
    closest = free.remove(try free.find_min_by(place => (place - landing).length()))
    if move.traveler == traveler { return closest }
  }

  none
}

// The traveler whose place on the near shore is at this point.
pub fn traveler_at(layout: Layout, point: Point) -> Traveler? {
  Traveler.all.first_where(traveler => {
    heart = near_berth(layout, traveler).raised(0.55 * layout.radius)
    (heart - point).length() < 0.75 * layout.radius
  })
}
