// Draws one slab. Thick ice is tall and white, and thin ice is small, blue and cracked.
import browser
import math { tau }
import ./layout { Layout }
import ./point { Point, scatter }
import ./shapes { Pen, dot, fill, stroke, trace_line, trace_polygon, write }

// Ice that's thicker than this looks no different.
const thickest_look = 14.0

const deep_water = "#0a2542"

// What a slab is to the traveler whose turn it is.
pub type Role = plain | next | too_thin | spelled(left_after: Int)

pub data SlabLook {
  slab: Int,
  center: Point,
  letter: u8,
  thickness: Int,
  role: Role,
  is_ending: Bool,
}

fn SlabLook.fullness(self) -> F64 { min(F64(@thickness) / thickest_look, 1.0) }

// A hexagon with its corners chipped, in a way that's this slab's own.
fn outline(layout: Layout, look: SlabLook) -> List<Point> {
  size = 0.62 + 0.28 * look.fullness().sqrt()
  List.filled_by(12, corner => {
    chip = 0.04 + 0.09 * scatter(look.slab, corner)
    angle = tau * F64(corner / 2) / 6.0 + (if corner % 2 == 0 { -chip } else { chip })
    reach = size * (1.0 - 0.45 * chip)
    look.center + layout.offset(reach * angle.cos(), reach * angle.sin())
  })
}

pub fn draw_slab(pen: Pen, layout: Layout, look: SlabLook) {
  corners = outline(layout, look)
  if look.thickness == 0 {
    trace_polygon(pen, corners)
    stroke(pen, "rgb(150 215 240 / 0.14)", 1.5)
    return
  }

  depth = layout.radius * (0.04 + 0.24 * look.fullness())
  trace_polygon(pen, corners.map(corner => corner.raised(-depth)))
  stroke(pen, "rgb(120 210 235 / 0.14)", 0.14 * layout.radius)
  fill(pen, "#2f76a8")
  trace_polygon(pen, corners.map(corner => corner.raised(-0.5 * depth)))
  fill(pen, "#56a3cf")

  trace_polygon(pen, corners)
  fill(pen, top_color(look))
  if look.role == :next {
    stroke(pen, "#ffbe3d", 0.09 * layout.radius)
  } else {
    stroke(pen, "rgb(255 255 255 / 0.5)", 1.2)
  }

  draw_cracks(pen, look, corners)
}

fn top_color(look: SlabLook) -> Text {
  fullness = look.fullness()
  match look.role {
    :spelled(_) => "#ffdf94"
    :too_thin => "#3d6f94"
    :plain | :next => "hsl(198 {52.0 + 40.0 * fullness}% {62.0 + 35.0 * fullness.sqrt()}%)"
  }
}

// A slab that can't take the bear has one crack, and it gets another for each point that it loses.
fn draw_cracks(pen: Pen, look: SlabLook, corners: [Point]) {
  for crack in 0..max(5 - look.thickness, 0) {
    edge = corners[(look.slab + 5 * crack) % 12]
    beside = corners[(look.slab + 5 * crack + 2) % 12]
    bend = edge.toward(look.center, 0.22).toward(beside, 0.14)
    trace_line(pen, [edge, bend, edge.toward(look.center, 0.36), bend.toward(look.center, 0.4)])
    stroke(pen, "rgb(20 60 100 / 0.45)", 1.0)
  }
}

// The lettering has a halo of the slab's own color, so that it can be read over the trails.
pub fn draw_lettering(pen: Pen, layout: Layout, look: SlabLook) {
  radius = layout.radius
  (letter, letter_place) = ("{Char(look.letter)}", look.center.raised(0.13 * radius))
  if look.thickness == 0 {
    // A sunk letter is faint while there are words to find. At the end it's part of the words that
    // were walked, so it gets a pool of water that the trails pass under.
    if look.is_ending {
      dot(pen, letter_place, 0.34 * radius, deep_water)
      write(pen, letter, letter_place, 0.72 * radius, "#e6f2fc", halo: deep_water)
    } else {
      write(pen, letter, letter_place, 0.72 * radius, "rgb(150 215 240 / 0.22)")
    }

    return
  }

  (letter_color, number_color) = inks(look.role)
  number = if look.role is :spelled(left) { "{look.thickness}›{left}" } else { "{look.thickness}" }
  number_place = look.center.raised(-0.41 * radius)
  halo = top_color(look)
  write(pen, letter, letter_place, 0.72 * radius, letter_color, halo: halo)
  write(pen, number, number_place, max(0.31 * radius, 10.0), number_color, halo: halo)
}

// The colors of the letter and of the thickness.
table inks(role: Role) -> (Str, Str) {
  :too_thin       => ("#b4d2e6", "#ffd0c4")
  :spelled(0)     => ("#3d2600", "#b3200c")
  :spelled(_)     => ("#3d2600", "#6e4600")
  :plain or :next => ("#10294a", "#24527c")
}
