// The part of the sea that the map shows, which follows the country as it grows and shrinks, until
// the player zooms.
import ../art/frame { Frame }
import ../art/zooming
import ../rules/grid { Side, Spot }
import ./cursor
import ./hand
import ./layout
import ./ordering
import ./play
import ./pointers
import ./tearing

const glide_ms = 350.0
const zoom_step = 1.5

live in_play = play.spots + play.current.country.shore() + hand.offers
live goal = if @in_play.is_empty() { zooming.sea } else { Frame.around(@in_play, zooming.margin) }

var reached: Frame? = none

live whole_country = @reached else @goal

// Where the player has put the view. It doesn't glide, since a tap on a moving map could tear it.
var zoomed: Frame? = none

pub live shown = @zoomed else @whole_country
pub live is_zoomed = @zoomed is not none
pub live can_zoom_in = @zoomed.map(zooming.can_enlarge) else true

// It waits while the map is pressed, or the tear would run where the pointer never went.
task glide {
  run while not pointers.is_map_pressed
  restart on @goal

  from = @whole_country
  if from != @goal and not Window.matches_media("(prefers-reduced-motion: reduce)") {
    start = await Window.next_frame()
    loop {
      left = 1.0 - (await Window.next_frame() - start) / glide_ms
      if left <= 0.0 { break }
      @reached = @goal.toward(from, left * left * left)
    }
  }

  @reached = @goal
}

// Where the cursor can go without moving the view.
pub fn in_view() -> Frame { @zoomed?.filling(layout.map_size()) else @whole_country }

pub type Look = closer | wider | whole | toward(Side) | following(Spot)

pub fn look(how: Look) {
  // Looking around makes no move, and leaves the hand, the tear and an order alone.
  claim never uses play.save
  claim never uses hand.pick_up
  claim never uses hand.turn
  claim never uses tearing.trace_to
  claim never uses tearing.toggle
  claim never uses tearing.swap_sides
  claim never uses tearing.join_or_bridge
  claim never uses ordering.pick

  // Reading the game counts as hearing of another tab's moves, which cancels them all.
  claim never uses hand.put_back except [play.cancel_all_and_clear_undo]
  claim never uses tearing.mend except [play.cancel_all_and_clear_undo]
  claim never uses ordering.back_out except [play.cancel_all_and_clear_undo]

  frame = frame_for(how)
  if frame == @zoomed { return }
  @zoomed = frame
  pointers.interrupt_press(:view_moved)

  // Enter mustn't act on a spot that the view has left behind.
  if cursor.current is some(spot) and not in_view().shows(spot) { cursor.hide() }
}

// Returns none for the whole country.
fn frame_for(how: Look) -> Frame? {
  match how {
    :closer => {
      closer = zooming.enlarged(@shown, zoom_step, layout.map_size())
      match cursor.current {
        some(spot) if in_view().shows(spot) => zooming.reaching(closer, spot, layout.map_size())
        else => closer
      }
    }
    :wider => {
      wider = zooming.enlarged(try @zoomed, 1.0 / zoom_step, layout.map_size())
      if zooming.is_closer(wider, @goal, layout.map_size()) { wider } else { none }
    }
    :whole => none
    :toward(side) => zooming.nudged(try @zoomed, side, layout.map_size())
    :following(spot) => zooming.reaching(try @zoomed, spot, layout.map_size())
  }
}
