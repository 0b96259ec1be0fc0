// The country, in its sea.
import ../art/outline { coastline, squares }
import ../art/point { top_left }
import ../rules/grid { Spot, columns, rows }
import ../state/camera
import ../state/gestures
import ../state/hand
import ../state/play
import ./sheet { Sheet }
import ./words

pub view CountryMap() {
  <div class="sea">
    // The land has a layer of its own, so that it isn't painted again whenever the pointer moves.
    <svg class="land" viewBox={camera.shown.view_box()} aria-hidden="true">
      <rect class="chart-edge" x="-18" y="-18" width={columns * 100 + 36} height={rows * 100 + 36}/>
      <Coast spots={play.spots}/>
      <Sheet stamps={play.current.country.stamps}/>
    </svg>
    <svg
      id="map"
      viewBox={camera.shown.view_box()}
      role="application"
      aria-label="Map. The arrow keys move, and Enter chooses."
      tabindex="0"
      on.pointermove={gestures.hover(event)}
      on.pointerleave={gestures.leave()}
      on.click={
        gestures.hover(event)
        gestures.choose()
      }
      on.keydown.up.prevent={gestures.step(:north)}
      on.keydown.right.prevent={gestures.step(:east)}
      on.keydown.down.prevent={gestures.step(:south)}
      on.keydown.left.prevent={gestures.step(:west)}
      on.keydown.enter.prevent={gestures.choose()}
      on.keydown.space.prevent={gestures.choose()}
    >
      for spot in hand.offers key (spot.x, spot.y) { <Offer spot={spot}/> }
      if gestures.cursor is some(spot) { <Cursor spot={spot}/> }
    </svg>
    <p id="whereabouts" class="sr-only" aria-live="polite">
      if gestures.cursor is some(spot) {
        {words.spot_summary(play.current.country, spot, hand.offers.has(spot))}
      }
    </p>
  </div>
}

view Offer(spot: Spot) {
  <g class="offer" transform="translate({top_left(spot).svg()})">
    <rect x="6" y="6" width="88" height="88" rx="5"/>
    <path d="M50 41v18M41 50h18"/>
  </g>
}

view Cursor(spot: Spot) {
  if hand.preview(spot) is some(placed) { <g class="preview"><Sheet stamps={[placed]}/></g> }
  <path class="cursor" d={squares([spot])}/>
}

// One line is stroked at several widths, which draws the beach and the ripples beyond it.
view Coast(spots: [Spot]) {
  live line = coastline(spots)

  <g class="coast">
    for band in 1..=8 { <path class="band-{band}" d={@line}/> }
    <path class="sand" d={squares(spots)}/>
  </g>
}
