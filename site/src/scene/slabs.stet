// Draws one slab. Thick ice is tall and white, and thin ice is low, blue and cracked.
import browser
import math { tau }
import ./layout { Layout }
import ./shapes { Pen, fill, stroke, trace_line, trace_polygon, write }
import ./point { Point, scatter }

const ink = "#10294a"

// Ice that's thicker than this looks no different.
const thickest_look = 14.0

pub data SlabLook { slab: Int, center: Point, letter: u8, thickness: Int }

fn SlabLook.fullness(self) -> F64 { min(F64(@thickness) / thickest_look, 1.0) }

// A hexagon with its corners chipped, in a way that's this slab's own.
fn outline(layout: Layout, look: SlabLook) -> List<Point> {
  size = 0.8 + 0.1 * look.fullness()
  List.filled_by(12, corner => {
    chip = 0.04 + 0.09 * scatter(look.slab, corner)
    angle = tau * F64(corner / 2) / 6.0 + (if corner % 2 == 0 { -chip } else { chip })
    reach = size * (1.0 - 0.45 * chip)
    look.center + layout.offset(reach * angle.cos(), reach * angle.sin())
  })
}

pub fn draw_slab(pen: Pen, layout: Layout, look: SlabLook) {
  fullness = look.fullness()
  corners = outline(layout, look)
  depth = layout.radius * (0.04 + 0.24 * fullness)
  trace_polygon(pen, corners.map(corner => corner.raised(-depth)))
  stroke(pen, "rgb(120 210 235 / 0.14)", 0.14 * layout.radius)
  fill(pen, "#2f76a8")
  trace_polygon(pen, corners.map(corner => corner.raised(-0.5 * depth)))
  fill(pen, "#56a3cf")

  trace_polygon(pen, corners)
  fill(
    pen,
    "hsl(198 {(52.0 + 40.0 * fullness).round()}% {(66.0 + 31.0 * fullness.sqrt()).round()}%)",
  )
  stroke(pen, "rgb(255 255 255 / 0.6)", 1.2)
  draw_cracks(pen, look, corners)
}

// A slab that can't take the bear has one crack, and it gets another for each point that it loses.
fn draw_cracks(pen: Pen, look: SlabLook, corners: [Point]) {
  for crack in 0..max(5 - look.thickness, 0) {
    edge = corners[(look.slab + 5 * crack) % 12]
    beside = corners[(look.slab + 5 * crack + 2) % 12]
    bend = edge.toward(look.center, 0.22).toward(beside, 0.14)
    trace_line(pen, [edge, bend, edge.toward(look.center, 0.36), bend.toward(look.center, 0.4)])
    stroke(pen, "rgb(25 80 125 / 0.4)", 1.0)
  }
}

pub fn draw_lettering(pen: Pen, layout: Layout, look: SlabLook) {
  radius = layout.radius
  write(pen, "{Char(look.letter)}", look.center.raised(0.13 * radius), 0.74 * radius, ink)
  write(
    pen,
    "{look.thickness}",
    look.center.raised(-0.43 * radius),
    max(0.33 * radius, 10.0),
    "#2b5c86",
  )
}
