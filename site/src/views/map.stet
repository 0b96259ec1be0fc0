// The country, in its sea.
import ../art/outline { Frame, coastline, squares }
import ../rules/grid { Spot }
import ../rules/stamp { Placed }
import ./sheet { Sheet }

pub view CountryMap(stamps: [Placed]) {
  live spots = stamps.map(placed => placed.spot)

  <div class="sea">
    <svg
      id="map"
      viewBox={Frame.around(@spots, 115.0).view_box()}
      role="img"
      aria-label="The country"
    >
      <Coast spots={@spots}/>
      <Sheet stamps={stamps}/>
    </svg>
  </div>
}

// One line is stroked at several widths, which draws the beach and the ripples beyond it.
view Coast(spots: [Spot]) {
  live line = coastline(spots)

  <g class="coast">
    for band in 1..=8 { <path class="band-{band}" d={@line}/> }
    <path class="sand" d={squares(spots)}/>
  </g>
}
