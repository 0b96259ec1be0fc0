// The stock card of new stamps, from which one is clicked or dragged onto the map.
import icons { Icon }
import ../rules/game { Slot }
import ../rules/grid { Spot }
import ../rules/stamp { Placed, Stamp }
import ../state/carrying
import ../state/hand
import ../state/play
import ./sheet { Specimen }
import ./words

pub view Tray() {
  <section class="tray" aria-label="New stamps">
    <div class="stock" tabindex="-1">
      for slot, stamp in play.current.tray { <TrayStamp slot={Slot(slot)} stamp={stamp}/> }
    </div>
    <div class="tools">
      <button disabled={hand.held is none} on.click={hand.turn(none)}>
        <Icon name={icons.rotate_cw}/>"Turn"
      </button>
      <button disabled={not play.can_undo} on.click={play.take_back()}>
        <Icon name={icons.undo_2}/>"Undo"
      </button>
    </div>
  </section>
}

view TrayStamp(slot: Slot, stamp: Stamp) {
  var was_dragged = false
  live is_held = hand.slot == slot
  live shown = if @is_held { hand.held else stamp } else { stamp }

  // A mouse's drag ends with a click too, by which time a key may have put the stamp back.
  fn click(event: PointerEvent) {
    is_by_key = event.click_count == 0
    if is_by_key or not @was_dragged { hand.pick_up(slot) }
  }

  <button
    class="plain pocket"
    aria-label={words.stamp_summary(@shown)}
    aria-pressed={@is_held}
    on.mount={carrying.forget()}
    on.click={click(event)}
    on.pointerdown={carrying.grip(event)}
    on.pointermove={carrying.carry(slot, event)}
    on.pointerup={@was_dragged = carrying.drop(slot, event)}
    on.pointercancel={carrying.release(event)}
  >
    <Single stamp={@shown}/>
  </button>
  if @is_held and carrying.drag is some(drag) and drag.slot == slot {
    <div class="carried" style.left="{drag.at.x}px" style.top="{drag.at.y}px">
      <Single stamp={@shown}/>
    </div>
  }
}

view Single(stamp: Stamp) {
  <Specimen stamps={[Placed { spot: Spot { x: 0, y: 0 }, stamp }]} label="A stamp"/>
}
