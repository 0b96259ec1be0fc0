// The map's cursor, which a pointer or the arrow keys move, and what choosing its square does.
import ../rules/grid { Side, Spot, all_spots }
import ./camera
import ./hand
import ./ordering
import ./play
import ./pointers
import ./tearing

// The spot that the pointer is over, or that the arrow keys have reached.
var pointed: Spot? = none

// A stamp that's being dragged takes the cursor with it.
pub live current = if pointers.drag is none { @pointed } else { pointers.spot_under_drag }

// The dotted squares.
pub live offers = hand.offers + ordering.offers

pub fn move_to(spot: Spot?) { @pointed = spot }
pub fn hide() { @pointed = none }

pub fn step(side: Side) {
  seen = camera.in_view()
  next = match @current {
    some(spot) if seen.shows(spot) => spot.beyond(side)
    _ if camera.is_zoomed => (@offers + play.spots + all_spots).first_where(it => seen.shows(it))
    else => (@offers + play.spots).first()
  }

  spot = next else return
  camera.look(:following(spot))
  if camera.in_view().shows(spot) { @pointed = spot }
}

pub fn choose(chosen: Spot?) {
  spot = chosen else return
  if ordering.is_picking { return ordering.pick(spot) }
  if not play.spots.has(spot) { return hand.stick_at(spot) }
  hand.put_back()
  tearing.toggle(spot)
}
