// What can keep a piece that was sent home from coming back.
import ./block { Block }
import ./country { Country, is_one_picture }
import ./purse { home_pays }
import ./stamp { Placed, agree }

// Only an edited save can have a piece that's `broken`, whose own stamps don't match.
pub type Obstacle = broken | covered_by(Placed) | clashes_with(Placed) | short_by(Int)

// Returns none if the piece can come back to this country, with so many cents in the purse.
pub fn obstacle_to(block: Block, land: Country, cents: Int) -> Obstacle? {
  piece = block.stamps
  if not is_one_picture(piece) { return :broken }
  if land.stamps.first_where(other => piece.any(it => it.spot == other.spot)) is some(other) {
    return :covered_by(other)
  }

  if land.stamps.first_where(other => piece.any(it => not agree(it, other))) is some(other) {
    return :clashes_with(other)
  }

  if home_pays(block) > cents { :short_by(home_pays(block) - cents) } else { none }
}
