// The printer's counter, where the purse is kept and an order begins.
import icons { Icon }
import ../state/ordering
import ../state/play

pub view Counter() {
  <div class="counter">
    <p id="purse" role="status">
      <Icon name={icons.coins}/>"Purse " <strong>"{play.purse}¢"</strong>
    </p>
    if ordering.is_picking {
      <button on.click={ordering.back_out()}>"Back out"</button>
    } else {
      <button on.click={ordering.begin()}><Icon name={icons.stamp}/>"Order a stamp"</button>
    }
  </div>
}
