// Draws the travelers on the canvas.
import browser
import ../rules/party { Traveler }
import ./layout { Layout }
import ./point { Point }
import ./portraits { Part }
import ./shapes { Pen, dot, fill, stroke, trace_oval, write }

// A traveler is drawn small where there's little room, as on the ice, where they mustn't hide the
// letters.
pub const full_size = 1.0
pub const small_size = 0.72

// `lift` is how high they've jumped, in a portrait's units.
pub data Figure {
  traveler: Traveler,
  foot: Point,
  size: F64,
  is_chosen: Bool = false,
  lift: F64 = 0.0,
}

pub fn Figure.leaping_to(self, landed: Figure, share: F64) -> Figure {
  Figure {
    traveler: @traveler,
    foot: @foot.toward(landed.foot, share),
    size: @size + (landed.size - @size) * share,
    lift: 200.0 * share * (1.0 - share),
  }
}

// A traveler on a slab stands to one side of its letter.
pub fn stance(layout: Layout, center: Point) -> Point {
  center + Point { x: -0.58, y: 0.14 } * layout.radius
}

pub fn draw_figure(pen: Pen, layout: Layout, figure: Figure) {
  scale = figure.size * layout.radius * (0.0105 + 0.0008 * F64(figure.traveler.weight))
  pen.save()
  pen.translate(figure.foot.x, figure.foot.y)
  pen.scale(scale, scale)
  trace_oval(pen, Point {}, 42.0, 12.0)

  // The patch is solid, so that someone whose slab has just sunk still has a sliver to stand on.
  fill(pen, if figure.is_chosen { "#ffdf94" } else { "#98b9d8" })
  if figure.is_chosen { stroke(pen, "#e8920c", 5.0) }
  pen.translate(0, -figure.lift)

  // Stroking every part first leaves one outline around the whole figure.
  parts = portraits.parts(figure.traveler)
  pen.stroke_style = portraits.outline_color
  pen.line_width = 6
  for part in parts { on_each_side(pen, part, shape => pen.stroke(shape)) }
  for part in parts {
    pen.fill_style = part.color
    on_each_side(pen, part, shape => pen.fill(shape, :nonzero))
  }

  pen.restore()
}

fn on_each_side(pen: Pen, part: Part, draw: fn(Path2D)) {
  shape = Path2D(part.outline)
  draw(shape)
  if not part.is_paired { return }
  pen.scale(-1, 1)
  draw(shape)
  pen.scale(-1, 1)
}

// The traveler's weight, on a tag beside their feet.
pub fn draw_weight(pen: Pen, layout: Layout, figure: Figure) {
  radius = max(0.22 * layout.radius, 7.0)
  center = figure.foot + Point { x: -0.5, y: -0.16 } * layout.radius
  dot(pen, center, radius, portraits.outline_color)
  write(pen, "{figure.traveler.weight}", center.raised(-0.5), 1.4 * radius, "white")
}
