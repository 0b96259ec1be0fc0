// What the pointer and the arrow keys do on the map.
import page
import ../art/point { Point }
import ../rules/grid { Side, Spot, all_spots }
import ./camera
import ./hand
import ./ordering
import ./play
import ./tearing

// A press that moves less than this, in hundredths of a stamp, is a click.
const least_stroke = 30.0

type Press { pointer: Int, from: Point, is_tracing: Bool = false }

var press: Press? = none

// The spot that the pointer is over, or that the arrow keys have reached.
pub var cursor: Spot? = none

// The dotted squares.
pub live offers = hand.offers + ordering.offers

// For an event that the map itself has heard.
fn point_of(event: PointerEvent) -> Point {
  camera.shown.point_at(Point(event.x, event.y), Point(event.width, event.height))
}

pub fn pointer_down(event: PointerEvent) {
  if ordering.is_picking { return }
  if event.button != 0 or (@press is some(other) and other.pointer != event.id) { return }
  @press = Press { pointer: event.id, from: point_of(event) }
  @cursor = point_of(event).spot()
}

pub fn pointer_move(event: PointerEvent) {
  point = point_of(event)
  @cursor = point.spot()
  stroke = copy @press else return
  if stroke.pointer != event.id { return }
  if not stroke.is_tracing {
    if point.distance(stroke.from) < least_stroke { return }
    @press = Press { ..stroke, is_tracing: true }
    hand.put_back()
    tearing.start_at(stroke.from.nearest_crossing())
  }

  tearing.trace_to(point.nearest_crossing())
}

pub fn pointer_up(event: PointerEvent) {
  stroke = copy @press else return
  if stroke.pointer != event.id { return }
  @press = none
  if not stroke.is_tracing { choose(stroke.from.spot()) }
}

// A square is picked by the click, since one that followed a tap would land on the order form.
pub fn click(event: PointerEvent) {
  if ordering.is_picking { choose(point_of(event).spot()) }
}

// Forgets a press whose end the map won't hear, or shouldn't act on.
pub fn interrupt() { @press = none }

// Follows a stamp that's being dragged from the tray, whose events the map doesn't hear.
pub fn carry(pointer: Point) {
  box = page.rect("#map") else return
  pixel = Point(pointer.x - box.x, pointer.y - box.y)
  is_over = 0.0 <= pixel.x < box.width and 0.0 <= pixel.y < box.height
  @cursor = if is_over {
    camera.shown.point_at(pixel, Point(box.width, box.height)).spot()
  } else {
    none
  }
}

pub fn leave() { @cursor = none }

pub fn step(side: Side) {
  seen = camera.in_view()
  next = match @cursor {
    some(spot) if seen.shows(spot) => spot.beyond(side)
    _ if camera.is_zoomed => (@offers + play.spots + all_spots).first_where(it => seen.shows(it))
    else => (@offers + play.spots).first()
  }

  spot = next else return
  camera.look(:following(spot))
  if camera.in_view().shows(spot) { @cursor = spot }
}

pub fn choose(chosen: Spot?) {
  spot = chosen else return
  if ordering.is_picking { return ordering.pick(spot) }
  if not play.spots.has(spot) { return hand.stick_at(spot) }
  hand.put_back()
  tearing.toggle(spot)
}
