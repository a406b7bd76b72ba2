// What the travelers look like, as SVG paths, which both the canvas and the party list draw. Each
// stands on the origin, and is about 100 units tall.
import ../rules/party { Traveler }

pub const outline_color: Literal = "#14233f"

// A traveler's scarf and trail are this color.
pub table color(traveler: Traveler) -> Literal {
  :hare     => "#ff6fb5"
  :fox      => "#ffc21f"
  :wolf     => "#3ddc84"
  :reindeer => "#a07bff"
  :bear     => "#ff5a45"
}

// A paired part is drawn on both sides.
pub data Part { outline: Text, color: Literal, is_paired: Bool }

fn one(outline: Str, fill: Literal) -> Part { Part { outline, color: fill, is_paired: false } }
fn pair(outline: Str, fill: Literal) -> Part { Part { outline, color: fill, is_paired: true } }

fn oval(x: Int, y: Int, half_width: Int, half_height: Int) -> Text {
  arc = "a{half_width} {half_height} 0 1 0"
  "M{x - half_width} {y}{arc} {2 * half_width} 0{arc} {-2 * half_width} 0z"
}

fn scarf(traveler: Traveler) -> Part {
  one("M-22 -40h44v9q-5 4 -9 5l4 16l-11 2l-3 -16q-16 1 -25 -7z", color(traveler))
}

// The parts are in order, from the back to the front.
pub fn parts(traveler: Traveler) -> List<Part> {
  match traveler {
    :hare => hare()
    :fox => fox()
    :wolf => wolf()
    :reindeer => reindeer()
    :bear => bear()
  }
}

fn hare() -> List<Part> {
  [
    pair("M3 -62c-4 -22 2 -42 11 -42s10 22 2 44z", "#ffffff"),
    pair("M8 -68c-1 -12 1 -27 6 -28c3 2 3 16 -2 28z", "#ffb3cf"),
    one(oval(0, -20, 19, 19), "#e4ecf7"),
    pair(oval(12, -3, 10, 4), "#ffffff"),
    scarf(:hare),
    one(oval(0, -51, 22, 18), "#ffffff"),
    pair(oval(9, -53, 3, 3), outline_color),
    one("M-4 -47h8l-4 5z", "#f06fa0"),
  ]
}

fn fox() -> List<Part> {
  [
    one("M12 -2c22 2 34 -14 28 -40c-14 6 -16 18 -28 22z", "#e8702a"),
    one("M40 -42q3 12 1 19l-12 -11q4 -5 11 -8z", "#fff4e6"),
    one(oval(0, -20, 20, 20), "#e8702a"),
    one(oval(0, -16, 10, 14), "#fff4e6"),
    scarf(:fox),
    pair("M4 -70l21 -21l2 32z", "#f58436"),
    pair("M12 -71l10 -11l1 17z", "#5a2a1c"),
    one("M-31 -52q5 -22 31 -22t31 22q-13 14 -31 18q-18 -4 -31 -18z", "#f58436"),
    pair("M31 -52q-13 14 -31 18q4 -19 31 -18z", "#fff4e6"),
    pair(oval(11, -56, 3, 3), outline_color),
    one(oval(0, -39, 4, 3), outline_color),
  ]
}

fn wolf() -> List<Part> {
  [
    one("M-12 -2c-20 0 -28 -10 -27 -28c10 4 14 10 27 12z", "#66778f"),
    one(oval(0, -21, 23, 21), "#76879f"),
    one(oval(0, -16, 11, 14), "#dfe7f1"),
    scarf(:wolf),
    pair("M6 -73l15 -22l7 32z", "#76879f"),
    pair("M13 -73l7 -12l3 17z", "#39455c"),
    one("M0 -77q22 0 27 16l6 9l-6 1l3 7l-30 9l-30 -9l3 -7l-6 -1l6 -9q5 -16 27 -16z", "#8d9db4"),
    one("M0 -60q4 10 18 14q-6 12 -18 12t-18 -12q14 -4 18 -14z", "#eef3f9"),
    pair(oval(11, -58, 3, 3), outline_color),
    one(oval(0, -46, 5, 4), outline_color),
  ]
}

fn reindeer() -> List<Part> {
  [
    pair("M7 -70l5 -14l-6 -12l4 -2l6 10l6 -4l1 -12h5v10l10 -5l2 4l-21 14l-6 13z", "#f0d9ae"),
    one(oval(0, -21, 24, 21), "#8a5a3c"),
    one(oval(0, -16, 11, 14), "#ecd5b8"),
    scarf(:reindeer),
    pair("M16 -66q12 -8 22 -3q-6 11 -20 10z", "#8a5a3c"),
    one(oval(0, -55, 21, 21), "#a56f49"),
    one(oval(0, -44, 14, 10), "#ecd5b8"),
    pair(oval(9, -59, 3, 3), outline_color),
    one(oval(0, -47, 6, 4), outline_color),
  ]
}

fn bear() -> List<Part> {
  [
    one(oval(0, -24, 33, 24), "#ebe4d3"),
    pair(oval(19, -5, 12, 6), "#fffaf0"),
    scarf(:bear),
    pair(oval(22, -77, 9, 9), "#fffaf0"),
    pair(oval(22, -77, 4, 4), "#c9b9a6"),
    one(oval(0, -58, 29, 24), "#fffaf0"),
    one(oval(0, -48, 13, 10), "#e6dcc6"),
    pair(oval(12, -62, 3, 3), outline_color),
    one(oval(0, -52, 6, 4), outline_color),
  ]
}
