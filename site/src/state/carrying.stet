// A stamp that's being dragged from the tray. The map doesn't hear the pointer that's doing it.
import page
import ../art/point { Point }
import ../rules/game { Slot }
import ../rules/grid { Spot }
import ./camera
import ./cursor
import ./gestures
import ./hand
import ./layout

// In pixels. A press that moves less than this is a click.
const least_drag = 8.0

// The pointer and the map are both measured from the window's corner.
pub data Drag { slot: Slot, at: Point, map: page.Rect }

// Where each pointer that's down on a stamp was pressed. During a drag, there's only its own.
var grips = Map<Int, Point>()

pub var drag: Drag? = none

pub live is_gripping = not @grips.is_empty()
pub live spot: Spot? = if @drag is some(it) { spot_under(it) } else { none }

fn spot_under(carried: Drag) -> Spot? {
  box = Point(carried.map.width, carried.map.height)
  pixel = carried.at.minus(Point(carried.map.x, carried.map.y))
  if not (0.0 <= pixel.x < box.x and 0.0 <= pixel.y < box.y) { return none }
  camera.shown.point_at(pixel, box).spot()
}

pub fn grip(event: PointerEvent) {
  release(event)
  if event.button != 0 or @drag is not none { return }
  @grips[event.id] = Point(event.client_x, event.client_y)
  gestures.give_way()
}

pub fn carry(slot: Slot, event: PointerEvent) {
  at = Point(event.client_x, event.client_y)
  start = copy @grips.get(event.id) else return
  if @drag is none {
    if at.distance(start) < least_drag { return }
    @grips.retain((pointer, _) => pointer == event.id)
    gestures.interrupt()
    hand.pick_up(slot)
  }

  @drag = Drag { slot, at, map: layout.map_rect() }
}

// Returns whether this pointer was dragging a stamp.
pub fn drop(slot: Slot, event: PointerEvent) -> Bool {
  carry(slot, event)
  was_dragging = @grips.has(event.id) and @drag is not none
  if was_dragging and hand.slot == slot and @spot is some(over) { hand.stick_at(over) }
  release(event)
  was_dragging
}

pub fn release(event: PointerEvent) {
  if @grips.swap_remove(event.id) is none { return }
  @drag = none
  cursor.hide()
}

// For when a stamp in the tray has been replaced, so that its pointer's release won't be heard.
pub fn forget() {
  @grips.clear()
  @drag = none
}
