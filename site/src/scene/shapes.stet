// A few shapes that the canvas has no single call for.
import browser
import math { tau }
import ./point { Point }

pub type Pen = CanvasRenderingContext2D

pub fn trace_line(pen: Pen, points: [Point]) {
  pen.begin_path()
  for point in points { pen.line_to(point.x, point.y) }
}

pub fn trace_polygon(pen: Pen, corners: [Point]) {
  trace_line(pen, corners)
  pen.close_path()
}

pub fn trace_oval(pen: Pen, center: Point, half_width: F64, half_height: F64) {
  pen.begin_path()
  pen.ellipse(center.x, center.y, half_width, half_height, 0, 0, tau)
}

pub fn fill(pen: Pen, color: Str) {
  pen.fill_style = color
  pen.fill()
}

pub fn stroke(pen: Pen, color: Str, width: F64) {
  pen.stroke_style = color
  pen.line_width = width
  pen.stroke()
}

pub fn dot(pen: Pen, center: Point, radius: F64, color: Str) {
  trace_oval(pen, center, radius, radius)
  fill(pen, color)
}

pub fn write(pen: Pen, text: Str, center: Point, size: F64, color: Str, halo: Str? = none) {
  pen.font = "700 {size.round()}px ui-rounded, 'Avenir Next', 'Segoe UI', system-ui, sans-serif"
  pen.text_align = :center
  pen.text_baseline = :middle
  if halo is some(halo_color) {
    pen.stroke_style = halo_color
    pen.line_width = 2.0 + 0.1 * size
    pen.stroke_text(text, center.x, center.y)
  }

  pen.fill_style = color
  pen.fill_text(text, center.x, center.y)
}

// A fill that runs evenly through these colors, from `top` down to `bottom`.
pub fn fade(pen: Pen, top: F64, bottom: F64, colors: [Str]) -> CanvasGradient {
  gradient = pen.create_linear_gradient(0, top, 0, bottom)
  for i, color in colors {
    gradient.add_color_stop(F64(i) / F64(colors.size - 1), color)
  }

  gradient
}
