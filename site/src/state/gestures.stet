// What the pointer and the arrow keys do on the map.
import page
import ../art/point { Point }
import ../rules/grid { Side, Spot, all_spots }
import ./camera
import ./carrying
import ./hand
import ./ordering
import ./play
import ./tearing

// A press that moves less than this, in hundredths of a stamp, is a click.
const least_stroke = 30.0

// A press that's resting is a click, unless it goes on to trace.
type Purpose = resting | tracing | picking
type Press { pointer: Int, from: Point, purpose: Purpose, desk_height: F64 }

var press: Press? = none

pub live is_pressed = @press is not none

// In pixels. If the letters got shorter during a press, a phone's page would scroll under it.
pub live least_desk_height = @press?.desk_height else 0.0

// The spot that the pointer is over, or that the arrow keys have reached.
var pointed: Spot? = none

pub live cursor = if carrying.drag is none { @pointed } else { carrying.spot }

// The dotted squares.
pub live offers = hand.offers + ordering.offers

// For an event that the map itself has heard.
fn point_of(event: PointerEvent) -> Point {
  camera.shown.point_at(Point(event.x, event.y), Point(event.width, event.height))
}

// The map follows one pointer at a time, and takes up none while a stamp in the tray is held.
fn heeds(event: PointerEvent) -> Bool {
  if @press is some(it) { it.pointer == event.id } else { not carrying.is_gripping }
}

pub fn pointer_down(event: PointerEvent) {
  if event.button != 0 or not heeds(event) { return }
  purpose: Purpose = if ordering.is_picking { :picking } else { :resting }
  desk = page.rect(".desk") else panic("the map isn't showing")
  @press = Press { pointer: event.id, from: point_of(event), purpose, desk_height: desk.height }
  @pointed = point_of(event).spot()
}

pub fn pointer_move(event: PointerEvent) {
  carrying.release(event)  // A mouse can be let go unheard, as under the browser's menu.

  // A finger doesn't hover, so one with no press is one that's being ignored.
  if not heeds(event) or (event.touch and @press is none) { return }
  point = point_of(event)
  @pointed = point.spot()
  stroke = copy @press else return
  if stroke.purpose == :picking { return }
  if stroke.purpose == :resting {
    if point.distance(stroke.from) < least_stroke { return }
    @press = Press { ..stroke, purpose: :tracing }
    hand.put_back()
    tearing.start_at(stroke.from.nearest_crossing())
  }

  tearing.trace_to(point.nearest_crossing())
}

pub fn pointer_up(event: PointerEvent) {
  stroke = copy @press else return
  if stroke.pointer != event.id { return }
  @press = none
  if stroke.purpose == :resting { choose(stroke.from.spot()) }
}

pub fn pointer_cancel(event: PointerEvent) {
  if heeds(event) { interrupt() }
}

pub fn pointer_leave(event: PointerEvent) {
  if heeds(event) { leave() }
}

// A square is picked by the click, since one that followed a tap would land on the order form.
pub fn click(event: PointerEvent) {
  if ordering.is_picking { choose(point_of(event).spot()) }
}

// Forgets a press whose end the map won't hear, or shouldn't act on.
pub fn interrupt() { @press = none }

// A finger that's only resting on the map does nothing more, once another has gone to the tray.
pub fn give_way() {
  if @press is some(it) and it.purpose != :tracing { interrupt() }
}

pub fn leave() { @pointed = none }

pub fn step(side: Side) {
  seen = camera.in_view()
  next = match @cursor {
    some(spot) if seen.shows(spot) => spot.beyond(side)
    _ if camera.is_zoomed => (@offers + play.spots + all_spots).first_where(it => seen.shows(it))
    else => (@offers + play.spots).first()
  }

  spot = next else return
  camera.look(:following(spot))
  if camera.in_view().shows(spot) { @pointed = spot }
}

pub fn choose(chosen: Spot?) {
  spot = chosen else return
  if ordering.is_picking { return ordering.pick(spot) }
  if not play.spots.has(spot) { return hand.stick_at(spot) }
  hand.put_back()
  tearing.toggle(spot)
}
