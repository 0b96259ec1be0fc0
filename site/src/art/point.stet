// Plane geometry for the drawings, in units of which a stamp is 100 wide.
import ../rules/grid { Crossing, Spot, columns, rows }

pub const stamp_size = 100.0

pub data Point { x: F64, y: F64 }

pub fn Point.new(x: F64, y: F64) -> Point { Point { x, y } }

pub fn Point.of(crossing: Crossing) -> Point {
  Point(F64(crossing.x) * stamp_size, F64(crossing.y) * stamp_size)
}

pub fn top_left(spot: Spot) -> Point { Point.of(spot.crossing(:northwest)) }

pub fn Point.spot(self) -> Spot? {
  Spot.at(try (@x / stamp_size).floor().to_int(), try (@y / stamp_size).floor().to_int())
}

pub fn Point.nearest_crossing(self) -> Crossing {
  Crossing {
    x: (@x / stamp_size).round().to_int_clamped(0, columns),
    y: (@y / stamp_size).round().to_int_clamped(0, rows),
  }
}

pub fn Point.plus(self, other: Point) -> Point { Point(@x + other.x, @y + other.y) }
pub fn Point.minus(self, other: Point) -> Point { Point(@x - other.x, @y - other.y) }
pub fn Point.times(self, factor: F64) -> Point { Point(@x * factor, @y * factor) }

pub fn Point.toward(self, other: Point, share: F64) -> Point {
  @times(1.0 - share).plus(other.times(share))
}

pub fn Point.distance(self, other: Point) -> F64 {
  (dx, dy) = (@x - other.x, @y - other.y)
  (dx * dx + dy * dy).sqrt()
}

pub fn Point.svg(self) -> Text { "{@x.to_fixed(1)} {@y.to_fixed(1)}" }

pub fn path_through(points: [Point]) -> Text { "M" + points.map(point => point.svg()).join("L") }

// A point is inside a polygon if a ray from it crosses the outline an odd number of times.
pub fn encloses(outline: [Point], point: Point) -> Bool {
  var is_inside = false
  for i, from in outline {
    to = outline[(i + 1) % outline.size]
    if (from.y > point.y) == (to.y > point.y) { continue }
    if point.x < from.toward(to, (point.y - from.y) / (to.y - from.y)).x {
      is_inside = not is_inside
    }
  }

  is_inside
}
