// As in SVG, y runs down the page, and angles are in degrees, clockwise from the right.

pub data Point { x: F64, y: F64 }

pub fn Point.new(x: F64, y: F64) -> Point { Point { x, y } }

pub fn Point.toward(self, other: Point, part: F64) -> Point {
  Point(mix(@x, other.x, part), mix(@y, other.y, part))
}

pub fn Point.distance_to(self, other: Point) -> F64 { (other.x - @x).hypot(other.y - @y) }

pub fn Point.angle_to(self, other: Point) -> F64 { (other.y - @y).atan2(other.x - @x).to_degrees() }

pub fn Point.svg(self) -> Text { "{@x.to_fixed(1)} {@y.to_fixed(1)}" }

pub fn polygon(points: [Point]) -> Text { "M{points.map(point => point.svg()).join("L")}Z" }

// A place and a direction, from which one part of the body is drawn.
pub data Frame { origin: Point, angle: F64 }

pub fn Frame.point(self, x: F64, y: F64) -> Point {
  (sin, cos) = (@angle.to_radians().sin(), @angle.to_radians().cos())
  Point(@origin.x + x * cos - y * sin, @origin.y + x * sin + y * cos)
}

pub fn Frame.moved(self, x: F64, y: F64, turn: F64 = 0.0) -> Frame {
  Frame { origin: @point(x, y), angle: @angle + turn }
}

pub fn Frame.svg(self) -> Text { "translate({@origin.svg()}) rotate({@angle.to_fixed(1)})" }

pub fn mix(from: F64, to: F64, part: F64) -> F64 { from + (to - from) * part }

// Goes the short way round.
pub fn mix_angles(from: F64, to: F64, part: F64) -> F64 {
  from + ((to - from + 180.0).floor_mod(360.0) - 180.0) * part
}
