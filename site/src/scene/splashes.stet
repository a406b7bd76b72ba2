// What's seen for a moment after a hop lands on a slab.
import browser
import math { tau }
import ./layout { Layout, tilt }
import ./motion { Splash, splash_seconds }
import ./point { Point, scatter }
import ./shapes { Pen, dot, fill, stroke, trace_oval, trace_polygon, write }

// This is drawn under the ice, so it only shows on open water.
pub fn draw_wash(pen: Pen, layout: Layout, center: Point, splash: Splash) {
  share = splash.age / splash_seconds
  radius = layout.radius * (0.6 + share * (0.4 + 0.08 * F64(splash.hop.traveler.weight)))
  trace_oval(pen, center, radius, radius * tilt)
  stroke(pen, "rgb(190 240 255 / {0.7 * (1.0 - share)})", 0.06 * layout.radius)
  if splash.has_sunk { draw_shards(pen, layout, center, share) }
}

pub fn draw_loss(pen: Pen, layout: Layout, center: Point, splash: Splash) {
  share = splash.age / splash_seconds
  pen.global_alpha = min(2.5 * (1.0 - share), 1.0)
  tag = center + Point { x: 0.5, y: -0.4 - 0.5 * share } * layout.radius
  dot(pen, tag, 0.27 * layout.radius, "#c8321e")
  write(pen, "−{splash.hop.traveler.weight}", tag, 0.29 * layout.radius, "white")
  pen.global_alpha = 1
}

// The slab breaks into six, and the pieces drift apart as they melt.
fn draw_shards(pen: Pen, layout: Layout, center: Point, share: F64) {
  size = 0.7 * (1.0 - share)
  for shard in 0..6 {
    angle = tau * F64(shard) / 6.0
    tip = center + spoke(layout, angle + 0.5, share.sqrt() * (0.4 + 0.4 * scatter(shard, 1)))
    trace_polygon(pen, [
      tip,
      tip + spoke(layout, angle, size),
      tip + spoke(layout, angle + 1.0, size),
    ])
    fill(pen, "#a9d8f0")
  }
}

fn spoke(layout: Layout, angle: F64, length: F64) -> Point {
  layout.offset(length * angle.cos(), length * angle.sin())
}
