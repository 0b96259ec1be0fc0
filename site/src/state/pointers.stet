// Who owns each finger or mouse, what it does, and what ends that.
//
// A pointer that goes down on the map makes a *press*, and there's only one at a time. The press
// ends when that pointer is lifted, or by an `Interruption`.
//
// A pointer that goes down on a stamp in the tray has a *grip*, and the map takes no new press
// while there is one. The first grip to move far enough becomes the *drag*, and the others end. A
// grip also ends by `end_grip`, or when a pocket appears.
import page
import ../art/point { Point }
import ../rules/game { Slot, tray_size }
import ../rules/grid { Spot }
import ./camera
import ./cursor
import ./hand
import ./layout
import ./ordering
import ./tearing

// A press that moves less than this, in hundredths of a stamp, is a click.
const least_stroke = 30.0

// A grip that moves less than this, in pixels, is a click.
const least_drag = 8.0

// A press that's resting is a click, unless it goes on to trace.
type Purpose = resting | tracing | picking
type Press { pointer: Int, from: Point, purpose: Purpose }

// The pointer and the map are both measured from the window's corner.
pub data Drag { slot: Slot, at: Point, map: page.Rect }

var press: Press? = none

// Where each pointer that has a grip went down. During a drag, there's only its own.
var grips = Map<Int, Point>()

pub var drag: Drag? = none

// The browser sends clicks as well as pointer events, and these tell which clicks to ignore.
var map_has_been_clicked = false
var pocket_was_dragged = [false; tray_size]

pub live is_map_pressed = @press is not none
pub live spot_under_drag: Spot? = if @drag is some(it) { spot_under(it) } else { none }

// All that can end a press early. It then sticks or lifts no stamp, and its tear goes no further.
pub table Interruption | spares_a_tear: Bool {
  shortcut_pressed     | false
  order_begun          | false
  // A piece has gone or come back, or the game has been replaced.
  all_canceled         | false
  // The pointer would seem to have been dragged as far as the player has moved the map.
  view_moved           | false
  // The map can't have heard what the pointer did while the album was open.
  map_appeared         | false
  // The press is the second half of a double click that began on a button in the album.
  stray_click          | false
  // The browser has taken the pointer, as for an incoming call.
  pointer_canceled     | false
  stamp_gripped        | true
  stamp_dragged        | false
}

pub fn interrupt_press(cause: Interruption) {
  if not (cause.spares_a_tear and @press?.purpose == :tracing) { @press = none }
}

// Ends this pointer's grip if it has one, and its drag, without sticking anything.
fn end_grip(pointer: Int) {
  if @grips.swap_remove(pointer) is none { return }
  @drag = none
  cursor.hide()
}

fn map_heeds(event: PointerEvent) -> Bool {
  if @press is some(it) { it.pointer == event.id } else { @grips.is_empty() }
}

// The map's events.

pub fn map_appeared() {
  @map_has_been_clicked = false
  interrupt_press(:map_appeared)
}

pub fn down_on_map(event: PointerEvent) {
  if event.button != 0 or not map_heeds(event) { return }
  purpose: Purpose = if ordering.is_picking { :picking } else { :resting }
  layout.hold_desk_height()
  @press = Press { pointer: event.id, from: point_of(event), purpose }
  cursor.move_to(point_of(event).spot())
}

// This follows `down_on_map`, whose event doesn't count clicks.
pub fn mouse_down_on_map(event: PointerEvent) {
  if event.click_count > 1 and not @map_has_been_clicked { interrupt_press(:stray_click) }
  @map_has_been_clicked = true
}

pub fn move_on_map(event: PointerEvent) {
  // A pocket hears the moves of a pointer that's still gripping it, so this one has been let go. A
  // mouse can be let go unheard, as under the browser's menu.
  end_grip(event.id)

  // A finger doesn't hover, so one with no press is one that's being ignored.
  if not map_heeds(event) or (event.touch and @press is none) { return }
  point = point_of(event)
  cursor.move_to(point.spot())
  stroke = copy @press else return
  if stroke.purpose == :picking { return }
  if stroke.purpose == :resting {
    if point.distance(stroke.from) < least_stroke { return }
    @press = Press { ..stroke, purpose: :tracing }
    hand.put_back()
    tearing.start_at(stroke.from.nearest_crossing())
  }

  tearing.trace_to(point.nearest_crossing())
}

pub fn up_on_map(event: PointerEvent) {
  stroke = copy @press else return
  if stroke.pointer != event.id { return }
  @press = none
  if stroke.purpose == :resting { cursor.choose(stroke.from.spot()) }
}

// A square is picked by the click, since one that followed a tap would land on the order form.
pub fn click_on_map(event: PointerEvent) {
  if ordering.is_picking { cursor.choose(point_of(event).spot()) }
}

pub fn cancel_on_map(event: PointerEvent) {
  if map_heeds(event) { interrupt_press(:pointer_canceled) }
}

pub fn move_off_map(event: PointerEvent) {
  if map_heeds(event) { cursor.hide() }
}

fn point_of(event: PointerEvent) -> Point {
  camera.shown.point_at(Point(event.x, event.y), Point(event.width, event.height))
}

// The events of the tray's pockets.

// A pocket is made afresh with each new stamp, and won't hear the end of a grip on the old one.
pub fn pocket_appeared(slot: Slot) {
  @grips.clear()
  @drag = none
  @pocket_was_dragged[slot] = false
}

pub fn down_on_pocket(event: PointerEvent) {
  end_grip(event.id)  // A mouse that was let go unheard still has its last grip.
  if event.button != 0 or @drag is not none { return }
  @grips[event.id] = Point(event.client_x, event.client_y)
  interrupt_press(:stamp_gripped)
}

pub fn move_on_pocket(slot: Slot, event: PointerEvent) {
  at = Point(event.client_x, event.client_y)
  start = copy @grips.get(event.id) else return
  if @drag is none {
    if at.distance(start) < least_drag { return }
    @grips.retain((pointer, _) => pointer == event.id)
    interrupt_press(:stamp_dragged)
    hand.pick_up(slot)
  }

  @drag = Drag { slot, at, map: layout.map_rect() }
}

pub fn up_on_pocket(slot: Slot, event: PointerEvent) {
  move_on_pocket(slot, event)
  is_drop = @grips.has(event.id) and @drag is not none
  if is_drop and hand.slot == slot and @spot_under_drag is some(spot) { hand.stick_at(spot) }
  end_grip(event.id)
  @pocket_was_dragged[slot] = is_drop
}

// A mouse's drag ends with a click too, by which time a key may have put the stamp back.
pub fn click_on_pocket(slot: Slot, event: PointerEvent) {
  is_by_key = event.click_count == 0
  if is_by_key or not @pocket_was_dragged[slot] { hand.pick_up(slot) }
}

pub fn cancel_on_pocket(event: PointerEvent) { end_grip(event.id) }

fn spot_under(carried: Drag) -> Spot? {
  box = Point(carried.map.width, carried.map.height)
  pixel = carried.at.minus(Point(carried.map.x, carried.map.y))
  if not (0.0 <= pixel.x < box.x and 0.0 <= pixel.y < box.y) { return none }
  camera.shown.point_at(pixel, box).spot()
}
