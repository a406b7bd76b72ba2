// A place on the canvas, or a distance between two, in CSS pixels with y pointing down.
pub data Point { x: F64 = 0.0, y: F64 = 0.0 }
pub Point is vector

pub fn Point.length(self) -> F64 { (@x * @x + @y * @y).sqrt() }
pub fn Point.toward(self, other: Point, share: F64) -> Point { self + (other - self) * share }
pub fn Point.raised(self, height: F64) -> Point { Point { x: @x, y: @y - height } }

// A step of one pixel, at a right angle to this direction.
pub fn Point.sideways(self) -> Point { Point { x: -@y, y: @x } / max(@length(), 1.0) }

// A number from 0 to 1 that looks random, but is the same in every frame.
pub fn scatter(item: Int, aspect: Int) -> F64 {
  wave = (F64(item) * 127.1 + F64(aspect) * 311.7).sin() * 43758.5453
  wave - wave.floor()
}
