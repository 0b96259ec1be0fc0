// The rectangle of the sea that a picture shows.
import ../rules/grid { Spot }
import ./point { Point, stamp_size, top_left }

pub data Frame { corner: Point, size: Point }

// The smallest frame around the spots, with some room on every side.
pub fn Frame.around(spots: [Spot], room: F64) -> Frame {
  var low = top_left(spots[0]), high = top_left(spots[0])
  for point in spots.map(top_left) {
    low = Point(min(low.x, point.x), min(low.y, point.y))
    high = Point(max(high.x, point.x), max(high.y, point.y))
  }

  extra = stamp_size + 2.0 * room
  Frame {
    corner: Point(low.x - room, low.y - room),
    size: Point(high.x - low.x + extra, high.y - low.y + extra),
  }
}

pub fn Frame.about(middle: Point, size: Point) -> Frame {
  Frame { corner: middle.minus(size.times(0.5)), size }
}

pub fn Frame.middle(self) -> Point { @corner.plus(@size.times(0.5)) }

pub fn Frame.view_box(self) -> Text { "{@corner.svg()} {@size.svg()}" }

pub fn Frame.toward(self, other: Frame, share: F64) -> Frame {
  Frame { corner: @corner.toward(other.corner, share), size: @size.toward(other.size, share) }
}

pub fn Frame.shows(self, spot: Spot) -> Bool {
  offset = top_left(spot).minus(@corner)
  0.0 <= offset.x <= @size.x - stamp_size and 0.0 <= offset.y <= @size.y - stamp_size
}

// How much one pixel spans, when the frame is centered in a box and made as large as will fit.
pub fn Frame.pixel_size(self, box: Point) -> F64 { max(@size.x / box.x, @size.y / box.y) }

// All that the box shows, which is more than the frame unless they're the same shape.
pub fn Frame.filling(self, box: Point) -> Frame {
  Frame.about(@middle(), box.times(@pixel_size(box)))
}

pub fn Frame.point_at(self, pixel: Point, box: Point) -> Point {
  @middle().plus(pixel.minus(box.times(0.5)).times(@pixel_size(box)))
}

test "a frame around two stamps, in a box that's too tall for it" {
  domino = Frame.around([Spot { x: 1, y: 2 }, Spot { x: 2, y: 2 }], 10.0)
  expect domino.view_box() == "90.0 190.0 220.0 120.0"
  expect domino.point_at(Point(20.0, 400.0), Point(440.0, 1000.0)) == Point(100.0, 200.0)
  expect domino.shows(Spot { x: 2, y: 2 }) and not domino.shows(Spot { x: 3, y: 2 })
}
