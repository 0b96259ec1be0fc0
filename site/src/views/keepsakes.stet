// The pieces that have been sent home, each with the button that brings it back.
import ../rules/block { Block }
import ../rules/obstacle { Obstacle, obstacle_to }
import ../rules/post { Parcel }
import ../rules/purse { home_pays }
import ../rules/stamp { Placed }
import ../state/play
import ./sheet { Specimen }
import ./words

pub view Keepsakes(parcels: [Parcel], on.brought_back) {
  <ol class="keepsakes">
    // The key keeps the focus with its piece when another tab takes one away.
    for i, parcel in parcels key parcel.block.stamps[0].stamp.serial {
      <Keepsake parcel={parcel} number={i + 1} on.brought_back={on.brought_back()}/>
    }
  </ol>
}

view Keepsake(parcel: Parcel, number: Int, on.brought_back) {
  live offer = "Bring back for {home_pays(parcel.block)}¢"
  live obstacle = obstacle_to(parcel.block, play.current.country, play.purse)

  <li>
    <Specimen stamps={parcel.block.stamps} label={words.contents(parcel.block)}/>
    // Two pieces can be alike, and from the same squares, so the label has a number too.
    <button
      aria-label="{@offer}: piece {number}, {words.piece_summary(parcel.block)}"
      aria-describedby={if @obstacle is none { none } else { "obstacle-{number}" }}
      disabled={@obstacle is not none}
      on.click={if play.bring_back(parcel) { on.brought_back() }}
    >
      {@offer}
    </button>
    if @obstacle is some(obstacle) { <p id="obstacle-{number}">{excuse(obstacle)}</p> }
  </li>
}

table excuse(obstacle: Obstacle) -> Text {
  :broken              => "Its own stamps don't match."
  :covered_by(other)   => "The {name_of(other)} is in its place."
  :clashes_with(other) => "The {name_of(other)} doesn't match it."
  :short_by(cents)     => "The purse is {cents}¢ short."
}

fn name_of(placed: Placed) -> Text {
  "{words.stamp_name(placed.stamp)} at {words.square(placed.spot)}"
}
