// A place on the stage, in centimeters. The dancer faces toward greater x, and y is the height.
pub data Point { x: F64 = 0.0, y: F64 = 0.0 }
pub Point is vector

pub fn at(x: F64, y: F64) -> Point { Point { x, y } }

pub fn Point.length(self) -> F64 { (@x * @x + @y * @y).sqrt() }

// Turns about the origin, in the direction of a forward somersault.
pub fn Point.turned(self, degrees: F64) -> Point {
  (sin, cos) = (degrees.to_radians().sin(), degrees.to_radians().cos())
  at(@x * cos + @y * sin, @y * cos - @x * sin)
}

pub fn Point.toward(self, other: Point, share: F64) -> Point { self + (other - self) * share }

// The distance to the nearest point on the line between two different points.
pub fn Point.distance_to_line(self, from: Point, to: Point) -> F64 {
  (line, offset) = (to - from, self - from)
  share = (offset.x * line.x + offset.y * line.y) / (line.x * line.x + line.y * line.y)
  (self - from.toward(to, share.clamp(0.0, 1.0))).length()
}

expect (at(0.0, 2.0).turned(90.0) - at(2.0, 0.0)).length() < 1e-9
expect at(1.0, 3.0).distance_to_line(at(0.0, 0.0), at(2.0, 0.0)) == 3.0
expect at(5.0, 4.0).distance_to_line(at(0.0, 0.0), at(2.0, 0.0)) == 5.0
