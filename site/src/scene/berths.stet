// Where the travelers stand on the shores. Each shore has five places.
import ../rules/crossing { Crossing }
import ../rules/party { Traveler }
import ./layout { Layout, Side }
import ./point { Point }

fn berth(layout: Layout, side: Side, place: Int) -> Point {
  from_middle = F64(place - 2)
  if layout.is_upright {
    return layout.ashore(side, if side == :near { 1.6 } else { 2.7 }, 1.6 * from_middle)
  }

  layout.ashore(side, if side == :near { 2.05 } else { 2.35 }, 1.7 * from_middle + 1.2)
}

// They wait in order of weight.
pub fn near_berth(layout: Layout, traveler: Traveler) -> Point {
  berth(layout, :near, Int(traveler))
}

// An upright screen's far shore is shallow, and full-size heads would leave no room for trails.
pub fn far_size(layout: Layout) -> F64 {
  if layout.is_upright { 0.72 } else { 1.0 }
}

// How far inland a trail runs along the far shore, between the last slabs and the travelers.
pub fn shore_lane(layout: Layout, traveler: Traveler) -> F64 {
  1.12 + (if layout.is_upright { 0.08 } else { 0.12 }) * F64(Int(traveler))
}

// Each arrival takes the free place that's closest, and keeps it.
pub fn far_berth(layout: Layout, crossing: Crossing, traveler: Traveler) -> Point? {
  var free = List.filled_by(Traveler.all.size, place => berth(layout, :far, place))
  for move in crossing.moves.filter(it => crossing.bridge.lands(it.path)) {
    landing = layout.center(crossing.bridge, move.path[move.path.size - 1])
    closest = free.remove(try free.find_min_by(place => (place - landing).length()))
    if move.traveler == traveler { return closest }
  }

  none
}

// The traveler whose place on the near shore is at this point.
pub fn traveler_at(layout: Layout, point: Point) -> Traveler? {
  Traveler.all.first_where(traveler => {
    heart = near_berth(layout, traveler).raised(0.55 * layout.radius)
    (heart - point).length() < 0.75 * layout.radius
  })
}
