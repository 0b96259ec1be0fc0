// The printer's counter, where the purse is kept.
import icons { Icon }
import ../state/play

pub view Counter() {
  <div class="counter">
    <p id="purse" role="status">
      <Icon name={icons.coins}/>"Purse " <strong>"{play.purse}¢"</strong>
    </p>
  </div>
}
