// The part of the sea that the map shows, which follows the country as it grows and shrinks, until
// the player zooms.
import page
import ../art/frame { Frame }
import ../art/point { Point }
import ../art/zooming
import ../rules/grid { Side }
import ./gestures
import ./hand
import ./play

const glide_ms = 350.0
const zoom_step = 1.5

live in_play = play.spots + play.current.country.shore() + hand.offers
live goal = if @in_play.is_empty() { zooming.sea } else { Frame.around(@in_play, zooming.margin) }

var reached: Frame? = none

live whole_country = @reached else @goal

// Where the player has put the view. It doesn't glide, since a tap on a moving map could tear it.
var zoomed: Frame? = none

pub live shown = @zoomed else @whole_country
pub live is_zoomed = @zoomed is not none
pub live can_zoom_in = @zoomed.map(zooming.can_enlarge) else true

task glide {
  restart on @goal

  from = @whole_country
  if from != @goal and not Window.matches_media("(prefers-reduced-motion: reduce)") {
    start = await Window.next_frame()
    loop {
      left = 1.0 - (await Window.next_frame() - start) / glide_ms
      if left <= 0.0 { break }
      @reached = @goal.toward(from, left * left * left)
    }
  }

  @reached = @goal
}

pub fn zoom_in() { look_at(zooming.enlarged(@shown, zoom_step, map_size())) }

pub fn zoom_out() {
  wider = zooming.enlarged(@zoomed else return, 1.0 / zoom_step, map_size())
  if zooming.is_closer(wider, @goal, map_size()) { look_at(wider) } else { show_all() }
}

pub fn nudge(side: Side) {
  look_at(zooming.nudged(@zoomed else return, side, map_size()))
}

pub fn show_all() { look_at(none) }

fn look_at(frame: Frame?) {
  if frame == @zoomed { return }
  @zoomed = frame

  // A pointer that's still down would seem to have been dragged as far as the map has moved.
  gestures.interrupt()
}

// In pixels.
fn map_size() -> Point {
  box = page.rect("#map") else panic("the map isn't showing")
  Point(box.width, box.height)
}
