// The rectangle of the sea that a picture shows.
import ../rules/grid { Spot }
import ./point { Point, stamp_size, top_left }

pub data Frame { corner: Point, size: Point }

// The smallest frame around the spots, with some room on every side.
pub fn Frame.around(spots: [Spot], room: F64) -> Frame {
  var low = top_left(spots[0]), high = top_left(spots[0])
  for point in spots.map(top_left) {
    low = Point(min(low.x, point.x), min(low.y, point.y))
    high = Point(max(high.x, point.x), max(high.y, point.y))
  }

  extra = stamp_size + 2.0 * room
  Frame {
    corner: Point(low.x - room, low.y - room),
    size: Point(high.x - low.x + extra, high.y - low.y + extra),
  }
}

pub fn Frame.view_box(self) -> Text { "{@corner.svg()} {@size.svg()}" }

pub fn Frame.toward(self, other: Frame, share: F64) -> Frame {
  Frame { corner: @corner.toward(other.corner, share), size: @size.toward(other.size, share) }
}

pub fn Frame.shows(self, spot: Spot) -> Bool {
  offset = top_left(spot).plus(@corner.times(-1.0))
  0.0 <= offset.x <= @size.x - stamp_size and 0.0 <= offset.y <= @size.y - stamp_size
}

// The point under a pixel, when the frame is centered in a box and made as large as will fit.
pub fn Frame.point_at(self, pixel: Point, box: Point) -> Point {
  from_middle = pixel.plus(box.times(-0.5)).times(max(@size.x / box.x, @size.y / box.y))
  @corner.plus(@size.times(0.5)).plus(from_middle)
}

test "a frame around two stamps, in a box that's too tall for it" {
  domino = Frame.around([Spot { x: 1, y: 2 }, Spot { x: 2, y: 2 }], 10.0)
  expect domino.view_box() == "90.0 190.0 220.0 120.0"
  expect domino.point_at(Point(20.0, 400.0), Point(440.0, 1000.0)) == Point(100.0, 200.0)
  expect domino.shows(Spot { x: 2, y: 2 }) and not domino.shows(Spot { x: 3, y: 2 })
}
