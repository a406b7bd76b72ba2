// The night, the sea and the two shores. `time` is in seconds.
import browser
import ./layout { Layout, Side }
import ./shapes { Pen, dot, fade, fill, stroke, trace_line, trace_oval, trace_polygon }
import ./point { Point, scatter }
import ./shores { cabin_place, forest_edge, raggedness, water_edge }

pub fn draw_scenery(pen: Pen, layout: Layout, time: F64) {
  draw_sea(pen, layout, time)
  if layout.horizon > 0.0 {
    draw_sky(pen, layout, time)
    draw_aurora(pen, layout, time)
    draw_mountains(pen, layout)
  }

  for side in Side.all {
    draw_shore(pen, layout, side, time)
    draw_forest(pen, layout, side)
  }

  draw_cabin(pen, layout, time)
}

fn draw_sea(pen: Pen, layout: Layout, time: F64) {
  pen.fill_style = fade(pen, layout.horizon, layout.height, ["#14506a", "#0b2c4a", "#081d38"])
  pen.fill_rect(0, 0, layout.width, layout.height)
  for glint in 0..70 {
    depth = scatter(glint, 1)
    start = Point {
      x: scatter(glint, 2) * layout.width + 6.0 * (0.4 * time + F64(glint)).sin(),
      y: layout.horizon + depth * (layout.height - layout.horizon),
    }

    brightness = 0.12 + 0.1 * (0.9 * time + 2.0 * F64(glint)).sin()
    trace_line(pen, [start, start + Point { x: layout.radius * (0.3 + 0.6 * scatter(glint, 3)) }])
    stroke(pen, "rgb(140 235 220 / {brightness})", 1.5)
  }
}

fn draw_sky(pen: Pen, layout: Layout, time: F64) {
  pen.fill_style = fade(pen, 0.0, layout.horizon, ["#070f26", "#0f2748", "#27607a"])
  pen.fill_rect(0, 0, layout.width, layout.horizon)
  for star in 0..70 {
    place = Point { x: scatter(star, 4) * layout.width, y: scatter(star, 5) * layout.horizon }
    twinkle = 0.5 + 0.35 * (1.3 * time + F64(star)).sin()
    dot(pen, place, 0.5 + 0.8 * scatter(star, 6), "rgb(255 255 255 / {twinkle})")
  }
}

// The curtain is a row of thin rays, each of which is the same gradient at another height.
fn draw_aurora(pen: Pen, layout: Layout, time: F64) {
  length = 0.65 * layout.horizon
  ray_width = (layout.width / 240.0).ceil()
  colors = ["#a06bff00", "#8a7bff30", "#4fe8c060", "#7dffc4d0", "#7dffc400"]
  pen.fill_style = fade(pen, 0.0, length, colors)
  for ray in 0..240 {
    phase = F64(ray) / 30.0
    sway = (phase + 0.25 * time).sin() + 0.45 * (2.3 * phase - 0.4 * time).sin()
    pen.save()
    pen.translate(F64(ray) * ray_width, layout.horizon * (0.05 + 0.12 * sway))
    pen.global_alpha =
      0.5 + 0.3 * (1.4 * phase - 0.3 * time).sin() + 0.08 * (17.0 * phase + time).sin()
    pen.fill_rect(0, 0, ray_width, length)
    pen.restore()
  }
}

// They're tallest at the sides, and leave the mouth of the strait open.
fn draw_mountains(pen: Pen, layout: Layout) {
  peaks = List.filled_by(16, peak => {
    share = F64(peak) / 15.0
    (share, layout.horizon * (share - 0.5).abs() * (0.7 + 0.6 * scatter(peak, 7)))
  })

  for (share, height) in peaks.sorted_by(((_, height)) => -height) {
    foot = Point { x: share * layout.width, y: layout.horizon }
    summit = foot.raised(height)
    slope = Point { x: 1.7 * height }
    trace_polygon(pen, [foot - slope, summit, foot + slope])
    fill(pen, "#1b3a5c")
    trace_polygon(pen, [foot - slope, summit, foot - slope * 0.15])
    fill(pen, "#3d6488")
  }
}

fn draw_shore(pen: Pen, layout: Layout, side: Side, time: F64) {
  pen.save()
  pen.begin_path()
  pen.rect(0, layout.horizon, layout.width, layout.height)
  pen.clip()
  edge = shore_outline(layout, side)
  cliff = edge.map(point => point.raised(-0.16 * layout.radius))
  trace_polygon(pen, cliff)
  stroke(pen, "rgb(170 230 245 / 0.16)", layout.radius * (0.24 + 0.08 * time.sin()))
  fill(pen, "#4c7ba3")
  trace_polygon(pen, edge)
  pen.fill_style =
    fade(pen, layout.horizon, layout.height, ["#7fa3c6", "#c3d9ee", "#cfe1f2", "#a9c3e0"])
  pen.fill()
  pen.restore()
}

// The shore meets the end of the bridge, and falls away on either side of it.
fn shore_outline(layout: Layout, side: Side) -> List<Point> {
  edge = List.filled_by(81, step => {
    across = F64(step - 40) * 0.5
    falls_away = 0.55 * max(across.abs() - 4.8, 0.0)
    layout.ashore(side, water_edge + raggedness * scatter(step, Int(side)) + falls_away, across)
  })

  edge + [layout.ashore(side, 99.0, 20.0), layout.ashore(side, 99.0, -20.0)]
}

// The trees keep back from the beach, where the party stands.
fn draw_forest(pen: Pen, layout: Layout, side: Side) {
  feet = List.filled_by(70, tree => {
    inland = forest_edge(layout, side) + 11.0 * scatter(tree, 8 + Int(side)).pow(2.0)
    layout.ashore(side, inland, 15.0 * scatter(tree, 10 + Int(side)) - 7.5)
  })

  for tree, foot in feet.sorted_by(it => it.y) {
    is_by_cabin = (foot - cabin_place(layout)).length() < 1.3 * layout.radius
    if foot.y > layout.horizon + 4.0 and not is_by_cabin {
      draw_pine(pen, foot, layout.radius * (0.7 + 0.4 * scatter(tree, 12)))
    }
  }
}

fn draw_pine(pen: Pen, foot: Point, height: F64) {
  trace_oval(pen, foot, 0.36 * height, 0.09 * height)
  fill(pen, "rgb(60 95 145 / 0.3)")
  for tier in 0..3 {
    base = foot.raised(0.25 * height * F64(tier))
    bough = Point { x: height * (0.33 - 0.07 * F64(tier)) }
    tip = base.raised(0.5 * height)
    trace_polygon(pen, [base - bough, tip, base + bough])
    fill(pen, "#1c4656")
    trace_polygon(pen, [base - bough, tip, base - bough * 0.35])
    fill(pen, "#6fa0b0")
  }
}

// This is where the party is headed, and it's the only warm thing in sight.
fn draw_cabin(pen: Pen, layout: Layout, time: F64) {
  foot = cabin_place(layout)
  pen.save()
  pen.translate(foot.x, foot.y)
  pen.scale(layout.radius / 40.0, layout.radius / 40.0)
  glow = pen.create_radial_gradient(0, -6, 4, 0, -6, 64)
  glow.add_color_stop(0, "rgb(255 205 120 / {0.75 + 0.06 * (5.0 * time).sin()})")
  glow.add_color_stop(1, "rgb(255 205 120 / 0)")
  pen.fill_style = glow
  pen.fill_rect(-64, -70, 128, 128)
  for (outline, color) in cabin_parts {
    pen.fill_style = color
    pen.fill(Path2D(outline), :nonzero)
  }

  for puff in 0..4 {
    age = (0.25 * (time + F64(puff))) % 1.0
    place = Point { x: 14.0 + 10.0 * age * age, y: -52.0 - 30.0 * age }
    dot(pen, place, 3.0 + 5.0 * age, "rgb(235 242 255 / {0.5 * (1.0 - age)})")
  }

  pen.restore()
}

const cabin_parts: List<(Text, Text)> = [
  ("M10 -50h8v20h-8z", "#4a2f35"),
  ("M-23 0v-26l23 -18l23 18v26z", "#a5423a"),
  ("M-30 -25l30 -25l30 25l-4 5l-26 -21l-26 21z", "#f4f9ff"),
  ("M-16 0v-19h11v19z", "#4a2f35"),
  ("M2 -20h6v5h-6zM9 -20h6v5h-6zM2 -14h6v5h-6zM9 -14h6v5h-6z", "#ffdf8a"),
]

pub fn draw_snowfall(pen: Pen, layout: Layout, time: F64) {
  for flake in 0..45 {
    size = scatter(flake, 13)
    place = Point {
      x: scatter(flake, 14) * layout.width + 14.0 * (0.6 * time + F64(flake)).sin(),
      y: (scatter(flake, 15) * layout.height + time * (10.0 + 18.0 * size)) % layout.height,
    }

    dot(pen, place, 0.7 + 1.1 * size, "rgb(255 255 255 / 0.45)")
  }
}
