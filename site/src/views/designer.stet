// The order form, on which a stamp is designed for one square.
import widgets/dialog
import ../art/frame { Frame }
import ../art/outline { squares }
import ../rules/grid { Spot }
import ../rules/order { base_price, fitted, is_allowed, landmark_price, price }
import ../rules/stamp { Placed, Stamp }
import ../state/ordering
import ../state/play
import ./choices { Choices }
import ./sheet { Sheet }
import ./words

pub view Designer(spot: Spot) {
  // A choice that has had to give way is remembered, since the arrow keys pass through lake on the
  // way to town. The serial number scatters the scenery, so it has to be the one that's issued.
  var wanted = Stamp.meadow(play.current.issued)
  live settled = play.current.country.settled_at(spot)
  live placed = Placed { spot, stamp: fitted(@wanted, @settled) }
  live cost = price(@placed.stamp)

  <dialog.AlertDialog class="designer" aria-label="Design a stamp" on.close={ordering.back_out()}>
    <div class="sheet">
      <Proof placed={@placed}/>
      <Bill stamp={@placed.stamp}/>
      <Choices wanted={edit @wanted} shown={@placed.stamp} settled={@settled}/>
      <footer>
        <button on.click={ordering.back_out()}>"Back out"</button>
        <button
          class="primary"
          disabled={@cost > play.purse or not is_allowed(@placed.stamp)}
          on.click={ordering.pay_for(@placed)}
        >
          "Pay {@cost}¢"
        </button>
      </footer>
    </div>
  </dialog.AlertDialog>
}

// The stamp among its neighbors.
view Proof(placed: Placed) {
  live neighbors = play.current.country.stamps.filter(
    other => (other.spot.x - placed.spot.x).abs() <= 1 and (other.spot.y - placed.spot.y).abs() <= 1
  )

  <svg
    class="proof"
    viewBox={Frame.around([placed.spot], 65.0).view_box()}
    role="img"
    aria-label={words.stamp_summary(placed.stamp)}
  >
    <Sheet stamps={@neighbors + [placed]}/>
    <path class="chosen" d={squares([placed.spot])}/>
  </svg>
}

view Bill(stamp: Stamp) {
  live shortfall = price(stamp) - play.purse

  <div class="bill">
    <h2>"Your order"</h2>
    <dl>
      <div><dt>"Printing"</dt><dd>"{base_price}¢"</dd></div>
      <div><dt>"Face value"</dt><dd>"{stamp.value}¢"</dd></div>
      <div>
        <dt>"Landmark"</dt>
        <dd>
          if stamp.landmark is none { "–" } else { "{landmark_price}¢" }
        </dd>
      </div>
      <div class="total"><dt>"Price"</dt><dd id="price">"{price(stamp)}¢"</dd></div>
      <div><dt>"Purse"</dt><dd>"{play.purse}¢"</dd></div>
    </dl>
    <p id="shortfall" role="status">
      if not is_allowed(stamp) {
        "A neighbor's river or railway runs beside a lake, so nothing can be printed here."
      } else if @shortfall > 0 {
        "The purse is {@shortfall}¢ short."
      }
    </p>
  </div>
}
