// The part of the sea that the map shows, which follows the country as it grows and shrinks.
import ../art/frame { Frame }
import ../rules/grid { all_spots }
import ./hand
import ./play

const glide_ms = 350.0

live in_play = play.spots + play.current.country.shore() + hand.offers
live goal = Frame.around(if @in_play.is_empty() { all_spots } else { @in_play }, 30.0)

var reached: Frame? = none

pub live shown = @reached else @goal

task glide {
  restart on @goal

  from = @shown
  if from != @goal and not Window.matches_media("(prefers-reduced-motion: reduce)") {
    start = await Window.next_frame()
    loop {
      left = 1.0 - (await Window.next_frame() - start) / glide_ms
      if left <= 0.0 { break }
      @reached = @goal.toward(from, left * left * left)
    }
  }

  @reached = @goal
}
