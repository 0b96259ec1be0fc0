// The stock card of new stamps, from which one is clicked or dragged onto the map.
import icons { Icon }
import ../art/point { Point }
import ../rules/game { Slot }
import ../rules/grid { Spot }
import ../rules/stamp { Placed, Stamp }
import ../state/gestures
import ../state/hand
import ../state/play
import ./sheet { Specimen }
import ./words

// In pixels. A press that moves less than this is a click.
const least_drag = 8.0

pub view Tray() {
  <section class="tray" aria-label="New stamps">
    <div class="stock" tabindex="-1">
      for slot, stamp in play.current.tray { <TrayStamp slot={Slot(slot)} stamp={stamp}/> }
    </div>
    <div class="tools">
      <button disabled={hand.held is none} on.click={hand.turn(none)}>
        <Icon name={icons.rotate_cw}/>"Turn"
      </button>
      <button disabled={not play.can_undo} on.click={play.take_back()}>
        <Icon name={icons.undo_2}/>"Undo"
      </button>
    </div>
  </section>
}

view TrayStamp(slot: Slot, stamp: Stamp) {
  var pressed_at: Point? = none
  var dragged_to: Point? = none
  var was_dragged = false
  live is_held = hand.slot == slot
  live shown = if @is_held { hand.held else stamp } else { stamp }

  fn press(event: PointerEvent) {
    if event.button != 0 { return }
    @pressed_at = Point(event.client_x, event.client_y)
    @was_dragged = false
  }

  // A mouse's drag ends with a click too, by which time a key may have put the stamp back.
  fn click(event: PointerEvent) {
    is_by_key = event.click_count == 0
    if is_by_key or not @was_dragged { hand.pick_up(slot) }
  }

  fn drag(event: PointerEvent) {
    start = @pressed_at else return
    now = Point(event.client_x, event.client_y)
    if @dragged_to is none {
      if now.distance(start) < least_drag { return }
      hand.pick_up(slot)
      @was_dragged = true
    }

    @dragged_to = now
    gestures.carry(now)
  }

  fn end_drag(over: Spot?) {
    if @dragged_to is not none and @is_held and over is some(spot) { hand.stick_at(spot) }
    @pressed_at = none
    @dragged_to = none
    gestures.leave()
  }

  <button
    class="plain pocket"
    aria-label={words.stamp_summary(@shown)}
    aria-pressed={@is_held}
    on.click={click(event)}
    on.pointerdown={press(event)}
    on.pointermove={drag(event)}
    on.pointerup={end_drag(gestures.cursor)}
    on.pointercancel={end_drag(none)}
  >
    <Single stamp={@shown}/>
  </button>
  if @is_held and @dragged_to is some(at) {
    <div class="carried" style.left="{at.x}px" style.top="{at.y}px"><Single stamp={@shown}/></div>
  }
}

view Single(stamp: Stamp) {
  <Specimen stamps={[Placed { spot: Spot { x: 0, y: 0 }, stamp }]} label="A stamp"/>
}
