// The tear that's being made. It changes nothing in the game until its piece is mailed.
import ../rules/block { Block }
import ../rules/grid { Crossing, Spot }
import ../rules/tear { Tear, runs_between }
import ./play

pub var current = Tear()

// Whatever has happened since it was traced, a trail parts its piece from all the land that stays.
tested claim @current.trail.is_empty() or every a in @current.piece {
  every b in play.spots {
    if a.touches(b) and not @current.piece.has(b) { runs_between(@current.trail, a, b) }
  }
}

pub live stamps = play.current.country.inside(@current.piece)
pub live as_block = Block.of(@stamps)
pub live is_unfinished = @current.piece.is_empty() and @current.trail.size > 1
pub live has_other_side = not @current.other_side(play.spots).is_empty()
pub live needs_showing = play.current.is_untouched() and @stamps.is_empty()

// An unfinished tear can be taken up again at its end. Starting anywhere else begins a new one.
pub fn start_at(crossing: Crossing) {
  if not (@is_unfinished and @current.trail.last() == crossing) { mend() }
  trace_to(crossing)
}

pub fn trace_to(crossing: Crossing) {
  if @current.trail.last() == crossing { return }
  @current.trace(crossing, play.spots)
}

pub fn join_or_bridge(stuck: Spot) { @current.join_or_bridge(stuck, play.spots) }
pub fn toggle(spot: Spot) { @current.toggle(spot) }
pub fn swap_sides() { @current.swap_sides(play.spots) }
pub fn mend() { @current = Tear() }
