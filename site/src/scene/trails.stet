// A traveler's trail: a line in their color through each slab that they stepped on, with a bead
// where each word starts.
import browser
import ../rules/crossing { Crossing }
import ../rules/party { Traveler }
import ./layout { Layout }
import ./motion { Hop }
import ./point { Point }
import ./portraits
import ./shapes { Pen, fill, stroke, trace_oval }
import ./shores { far_berth, shore_lane }

// Each traveler keeps to a lane, so that trails over the same slabs run side by side. This is in
// slab radii.
const lane_width = 0.17

// The trail starts on the near shore, and then has a point for each hop. It meets both shores head
// on, so that it never runs over a slab that wasn't stepped on. Then it follows the far shore until
// it's level with its traveler, so that it passes in front of the others, and turns in to them.
pub fn trail_points(
  layout: Layout,
  crossing: Crossing,
  traveler: Traveler,
  hops: [Hop],
) -> List<Point> {
  centers = hops.filter_map(hop => hop.slab).map(slab => layout.center(crossing.bridge, slab))
  has_landed = hops.size > centers.size
  var stops = [centers[0] - layout.offset(1.5, 0.0)] + centers
  if has_landed {
    stops.push(centers[centers.size - 1] + layout.offset(shore_lane(layout, traveler), 0.0))
  }

  lane = F64(Int(traveler) - 2) * lane_width * layout.radius
  points = List.filled_by(stops.size, i => {
    heading = stops[min(i + 1, stops.size - 1)] - stops[max(i - 1, 0)]
    stops[i] + heading.sideways() * lane
  })

  if not has_landed { return points }
  foot = far_berth(layout, crossing, traveler) else panic("a hop ashore is a landing")

  // The tip is hidden behind the traveler.
  tip = foot.raised(0.25 * layout.radius)
  points + [layout.corner(points[points.size - 1], tip), tip]
}

// `boldness` runs from 0, for a hairline that's easy to read past, to 1.
pub fn draw_trail(pen: Pen, layout: Layout, crossing: Crossing, hops: [Hop], boldness: F64) {
  traveler = hops.first()?.traveler else return
  points = trail_points(layout, crossing, traveler, hops)
  width = layout.radius * (0.05 + 0.08 * boldness)
  pen.global_alpha = 0.35 + 0.65 * boldness
  trace_curve(pen, points)
  stroke(pen, "rgb(20 35 63 / {0.8 * boldness})", 1.4 * width)
  stroke(pen, portraits.color(traveler), width)
  for i, hop in hops {
    if hop.letter > 0 { continue }
    bead = points[i].toward(points[i + 1], 0.5)
    trace_oval(pen, bead, width, width)
    fill(pen, "white")
    stroke(pen, portraits.color(traveler), 0.7 * width)
  }

  pen.global_alpha = 1
}

// Marks a trail from the bead of the word that starts after `kept` hops, to its end.
pub fn mark_trail(pen: Pen, layout: Layout, crossing: Crossing, hops: [Hop], kept: Int) {
  traveler = hops.get(kept)?.traveler else return
  points = trail_points(layout, crossing, traveler, hops)
  trace_curve(pen, [points[kept].toward(points[kept + 1], 0.5)] + points[kept + 1..])
  stroke(pen, portraits.outline_color, 0.4 * layout.radius)
  stroke(pen, "white", 0.32 * layout.radius)
  stroke(pen, portraits.color(traveler), 0.2 * layout.radius)
}

// A line through the points, with its corners rounded off.
fn trace_curve(pen: Pen, points: [Point]) {
  pen.begin_path()
  for i, point in points {
    before = point.toward(points[max(i - 1, 0)], 0.3)
    after = point.toward(points[min(i + 1, points.size - 1)], 0.3)
    pen.line_to(before.x, before.y)
    pen.quadratic_curve_to(point.x, point.y, after.x, after.y)
  }
}
