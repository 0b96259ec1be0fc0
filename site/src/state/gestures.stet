// What a pointer does on the map.
import ../art/point { Point }
import ./camera
import ./carrying
import ./cursor
import ./hand
import ./layout
import ./ordering
import ./tearing

// A press that moves less than this, in hundredths of a stamp, is a click.
const least_stroke = 30.0

// A press that's resting is a click, unless it goes on to trace.
type Purpose = resting | tracing | picking
type Press { pointer: Int, from: Point, purpose: Purpose }

var press: Press? = none

pub live is_pressed = @press is not none

// For an event that the map itself has heard.
fn point_of(event: PointerEvent) -> Point {
  camera.shown.point_at(Point(event.x, event.y), Point(event.width, event.height))
}

// The map follows one pointer at a time, and takes up none while a stamp in the tray is held.
fn heeds(event: PointerEvent) -> Bool {
  if @press is some(it) { it.pointer == event.id } else { not carrying.is_gripping }
}

pub fn pointer_down(event: PointerEvent) {
  if event.button != 0 or not heeds(event) { return }
  purpose: Purpose = if ordering.is_picking { :picking } else { :resting }
  layout.hold_desk_height()
  @press = Press { pointer: event.id, from: point_of(event), purpose }
  cursor.move_to(point_of(event).spot())
}

pub fn pointer_move(event: PointerEvent) {
  carrying.release(event)  // A mouse can be let go unheard, as under the browser's menu.

  // A finger doesn't hover, so one with no press is one that's being ignored.
  if not heeds(event) or (event.touch and @press is none) { return }
  point = point_of(event)
  cursor.move_to(point.spot())
  stroke = copy @press else return
  if stroke.purpose == :picking { return }
  if stroke.purpose == :resting {
    if point.distance(stroke.from) < least_stroke { return }
    @press = Press { ..stroke, purpose: :tracing }
    hand.put_back()
    tearing.start_at(stroke.from.nearest_crossing())
  }

  tearing.trace_to(point.nearest_crossing())
}

pub fn pointer_up(event: PointerEvent) {
  stroke = copy @press else return
  if stroke.pointer != event.id { return }
  @press = none
  if stroke.purpose == :resting { cursor.choose(stroke.from.spot()) }
}

pub fn pointer_cancel(event: PointerEvent) {
  if heeds(event) { interrupt() }
}

pub fn pointer_leave(event: PointerEvent) {
  if heeds(event) { cursor.hide() }
}

// A square is picked by the click, since one that followed a tap would land on the order form.
pub fn click(event: PointerEvent) {
  if ordering.is_picking { cursor.choose(point_of(event).spot()) }
}

// Forgets a press whose end the map won't hear, or shouldn't act on.
pub fn interrupt() { @press = none }

// A finger that's only resting on the map does nothing more, once another has gone to the tray.
pub fn give_way() {
  if @press is some(it) and it.purpose != :tracing { interrupt() }
}
