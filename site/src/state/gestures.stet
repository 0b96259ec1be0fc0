// What the pointer and the arrow keys do on the map.
import page
import ../art/point { Point }
import ../rules/grid { Side, Spot }
import ./camera
import ./hand
import ./play

// The spot that the pointer is over, or that the arrow keys have reached.
pub var cursor: Spot? = none

fn locate(event: PointerEvent) -> Point? {
  box = try page.rect("#map")
  pixel = Point(event.client_x - box.x, event.client_y - box.y)
  if not (0.0 <= pixel.x < box.width and 0.0 <= pixel.y < box.height) { return none }
  camera.shown.point_at(pixel, Point(box.width, box.height))
}

pub fn hover(event: PointerEvent) { @cursor = locate(event)?.spot() }

pub fn leave() { @cursor = none }

pub fn step(side: Side) {
  next = match @cursor {
    some(spot) => spot.beyond(side)
    none => (hand.offers + play.spots).first().map(spot => spot)
  }

  if next is some(spot) and camera.shown.shows(spot) { @cursor = spot }
}

pub fn choose() {
  spot = @cursor else return
  hand.stick_at(spot)
}
