// The stamp that has been picked up. It stays in the game's tray until it's stuck down.
import ../rules/game { Slot }
import ../rules/grid { Spot }
import ../rules/stamp { Placed, Stamp }
import ./ordering
import ./play

pub var slot: Slot? = none
var turns = 0

pub live held: Stamp? = @slot.map(it => play.current.tray[it].turned(@turns))
pub live offers: List<Spot> = @held.map(it => play.current.country.spots_for(it)) else []
pub live is_stray = @held is some(it) and play.current.country.is_stray(it)

pub fn pick_up(chosen: Slot) {
  if @slot == chosen { return }
  ordering.back_out()
  @turns = 0
  @slot = chosen
}

pub fn put_back() {
  @slot = none
  @turns = 0
}

// How far the stamp has to be turned from the way that it lies in the tray.
fn turns_at(spot: Spot) -> Int? {
  if not @offers.has(spot) { return none }
  @turns + try play.current.country.turns_to_fit(try @held, spot)
}

// The stamp as it would lie if it were stuck down here.
pub fn preview(spot: Spot) -> Placed? {
  Placed { spot, stamp: play.current.tray[try @slot].turned(try turns_at(spot)) }
}

// Over a spot, this moves on to the next way that the stamp fits there.
pub fn turn(over: Spot?) {
  shown = if over is some(spot) { turns_at(spot) else @turns } else { @turns }
  @turns = (shown + 1) % 4
}

pub fn stick_at(spot: Spot) {
  if @slot is some(chosen) and turns_at(spot) is some(fitting) { play.stick(chosen, fitting, spot) }
}
