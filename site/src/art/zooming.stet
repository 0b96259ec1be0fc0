// How the map's frame is zoomed and moved within the sea. A `box` is the map's size in pixels.
import extra/gestures { Motion }
import extra/zoomable/zoom { Extent, Zoom }
import ../rules/grid { Side, Spot, all_spots }
import ./frame { Frame }
import ./point { Point }

// Compared with the whole sea. A stamp and its margins still fit in the frame at this scale.
const most_scale = 5.0

pub const margin = 30.0
pub const sea = Frame.around(all_spots, margin)

pub fn enlarged(frame: Frame, factor: F64, box: Point) -> Frame {
  moved(frame, Point(0.0, 0.0), factor, box)
}

// It goes a third of the way across, so most of what was in view still is.
pub fn nudged(frame: Frame, side: Side, box: Point) -> Frame {
  stride = frame.filling(box).size.times(1.0 / 3.0)
  moved(frame, Point(F64(side.dx) * stride.x, F64(side.dy) * stride.y), 1.0, box)
}

// Moves just far enough to show the spot, with a margin.
pub fn reaching(frame: Frame, spot: Spot, box: Point) -> Frame {
  wanted = Frame.around([spot], margin)
  away = wanted.middle().minus(frame.middle())
  slack = frame.filling(box).size.minus(wanted.size).times(0.5)
  allowed = Point(away.x.clamp(-slack.x, slack.x), away.y.clamp(-slack.y, slack.y))
  if away == allowed { frame } else { moved(frame, away.minus(allowed), 1.0, box) }
}

// Whether stamps are larger in this frame than in the other, by more than rounding.
pub fn is_closer(frame: Frame, other: Frame, box: Point) -> Bool {
  frame.pixel_size(box) < 0.999 * other.pixel_size(box)
}

// For a frame that has been zoomed, which has the sea's shape.
pub fn can_enlarge(frame: Frame) -> Bool { sea.size.x / frame.size.x < 0.999 * most_scale }

fn moved(frame: Frame, shift: Point, factor: F64, box: Point) -> Frame {
  middle = frame.middle().plus(shift).minus(sea.corner)
  scale = sea.pixel_size(box) / frame.pixel_size(box)
  var lens = Zoom(scale: scale, x: middle.x / sea.size.x, y: middle.y / sea.size.y)
  drawn = sea.size.times(1.0 / sea.pixel_size(box))
  motion = Motion { x: box.x / 2.0, y: box.y / 2.0, scale: factor }
  lens.follow(motion, Extent(box.x, drawn.x), Extent(box.y, drawn.y), most_scale)
  Frame.about(
    sea.corner.plus(Point(lens.x * sea.size.x, lens.y * sea.size.y)),
    sea.size.times(1.0 / lens.scale),
  )
}
