// The country, in its sea.
import ../art/outline { boundary, coastline, ragged, squares }
import ../art/point { Point, path_through, top_left }
import ../rules/grid { Crossing, Spot, columns, rows }
import ../rules/opening
import ../state/camera
import ../state/cursor
import ../state/hand
import ../state/mailing
import ../state/ordering
import ../state/play
import ../state/pointers
import ../state/tearing
import ./sheet { Sheet }
import ./words

pub view CountryMap() {
  <div class="sea">
    // The land has a layer of its own, so that it isn't painted again whenever the pointer moves.
    <svg class="land" viewBox={camera.shown.view_box()} aria-hidden="true">
      <rect class="chart-edge" x="-18" y="-18" width={columns * 100 + 36} height={rows * 100 + 36}/>
      <Coast spots={play.spots}/>
      <Sheet stamps={play.current.country.stamps}/>
    </svg>
    // allow(a11y): Enter and Space do what a click does.
    <svg
      id="map"
      viewBox={camera.shown.view_box()}
      role="application"
      aria-label="Map. The arrow keys move, and Enter chooses."
      tabindex="0"
      on.mount={pointers.map_appeared()}
      on.pointerdown={pointers.down_on_map(event)}
      on.mousedown={pointers.mouse_down_on_map(event)}
      on.pointermove={pointers.move_on_map(event)}
      on.pointerup={pointers.up_on_map(event)}
      on.click={pointers.click_on_map(event)}
      on.pointercancel={pointers.cancel_on_map(event)}
      on.pointerleave={pointers.move_off_map(event)}
      on.keydown.up.prevent={cursor.step(:north)}
      on.keydown.right.prevent={cursor.step(:east)}
      on.keydown.down.prevent={cursor.step(:south)}
      on.keydown.left.prevent={cursor.step(:west)}
      on.keydown.enter.prevent={cursor.choose(cursor.current)}
      on.keydown.space.prevent={cursor.choose(cursor.current)}
    >
      if tearing.needs_showing and hand.held is none and not ordering.is_picking { <Guide/> }
      if tearing.current.trail.size > 1 { <Trail trail={tearing.current.trail}/> }
      if not tearing.stamps.is_empty() { <LoosePiece/> }
      if mailing.in_flight is some(parcel) {
        <g class="in-flight"><Sheet stamps={parcel.block.stamps}/></g>
      }
      for spot in cursor.offers key (spot.x, spot.y) { <Offer spot={spot}/> }
      if cursor.current is some(spot) { <Cursor spot={spot}/> }
    </svg>
    <p id="whereabouts" class="sr-only" aria-live="polite">
      if cursor.current is some(spot) {
        {words.spot_summary(play.current.country, spot, hand.offers.has(spot))}
        if ordering.offers.has(spot) { ", where a stamp can be ordered" }
        if tearing.current.piece.has(spot) { ", inside the tear" }
      }
    </p>
  </div>
}

view Guide() {
  points = opening.first_tear.map(crossing => Point.of(crossing))

  <g class="guide">
    <path class="guide-edge" d={path_through(points)}/>
    <path class="guide-line" d={path_through(points)}/>
    <g transform="translate({points[0].svg()})">
      <path class="guide-tag" d="M-4 0l-13-13h-66v26h66Z"/>
      <text x="-47" y="4.5">"Tear here"</text>
    </g>
  </g>
}

view Trail(trail: [Crossing]) {
  <path class="trail-edge" d={ragged(trail)}/>
  <path class="trail" d={ragged(trail)}/>
  if tearing.is_unfinished and trail.last() is some(end) {
    <circle class="trail-end" cx={Point.of(end).x} cy={Point.of(end).y} r="8"/>
  }
}

view LoosePiece() {
  live left_behind = play.spots.filter(spot => not tearing.current.piece.has(spot))

  <path class="left-behind" d={squares(@left_behind)}/>
  <path class="gap" d={squares(tearing.current.piece)}/>
  <g class="loose">
    <path class="halo" d={boundary(tearing.current.piece)}/>
    <Sheet stamps={tearing.stamps}/>
  </g>
}

view Offer(spot: Spot) {
  <g class="offer" transform="translate({top_left(spot).svg()})">
    <rect x="6" y="6" width="88" height="88" rx="5"/>
    <path d="M50 41v18M41 50h18"/>
  </g>
}

view Cursor(spot: Spot) {
  if hand.preview(spot) is some(placed) { <g class="preview"><Sheet stamps={[placed]}/></g> }
  <path class="cursor" d={squares([spot])}/>
}

// One line is stroked at several widths, which draws the beach and the ripples beyond it.
view Coast(spots: [Spot]) {
  live line = coastline(spots)

  <g class="coast">
    for band in 1..=8 { <path class="band-{band}" d={@line}/> }
    <path class="sand" d={squares(spots)}/>
  </g>
}
