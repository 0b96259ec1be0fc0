// The order that's being placed. It changes nothing in the game, or the tear, until it's paid for.
import ../rules/grid { Spot }
import ../rules/stamp { Placed }
import ./hand
import ./play
import ./pointers

// While picking, `missed` is the last square that was tried and can't be ordered for.
pub type Stage = idle | picking(missed: Spot?) | designing(Spot)

pub var stage = Stage.idle

pub live is_picking = @stage is :picking(_)
pub live offers: List<Spot> = if @is_picking { play.current.country.shore() } else { [] }

pub fn begin() {
  pointers.interrupt_press(:order_begun)
  hand.put_back()
  @stage = :picking(none)
  Window.focus("map")
}

pub fn pick(spot: Spot) {
  @stage = if @offers.has(spot) { :designing(spot) } else { :picking(spot) }
}

pub fn back_out() { @stage = :idle }

pub fn pay_for(placed: Placed) {
  @stage = :idle
  play.order(placed)
}
