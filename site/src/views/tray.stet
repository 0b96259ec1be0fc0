// The stock card of new stamps, from which one is clicked or dragged onto the map.
import icons { Icon }
import ../rules/game { Slot }
import ../rules/grid { Spot }
import ../rules/stamp { Placed, Stamp }
import ../state/hand
import ../state/play
import ../state/pointers
import ./sheet { Specimen }
import ./words

pub view Tray() {
  <section class="tray" aria-label="New stamps">
    <div class="stock" tabindex="-1">
      for slot, stamp in play.current.tray { <TrayStamp slot={Slot(slot)} stamp={stamp}/> }
    </div>
    <div class="tools">
      <button disabled={hand.held is none} on.click={hand.turn(none)}>
        <Icon name={icons.rotate_cw}/>"Turn"
      </button>
      <button disabled={not play.can_undo} on.click={play.take_back()}>
        <Icon name={icons.undo_2}/>"Undo"
      </button>
    </div>
  </section>
}

view TrayStamp(slot: Slot, stamp: Stamp) {
  live is_held = hand.slot == slot
  live shown = if @is_held { hand.held else stamp } else { stamp }

  <button
    class="plain pocket"
    aria-label={words.stamp_summary(@shown)}
    aria-pressed={@is_held}
    on.mount={pointers.pocket_appeared(slot)}
    on.click={pointers.click_on_pocket(slot, event)}
    on.pointerdown={pointers.down_on_pocket(event)}
    on.pointermove={pointers.move_on_pocket(slot, event)}
    on.pointerup={pointers.up_on_pocket(slot, event)}
    on.pointercancel={pointers.cancel_on_pocket(event)}
  >
    <Single stamp={@shown}/>
  </button>
  if @is_held and pointers.drag is some(drag) and drag.slot == slot {
    <div class="carried" style.left="{drag.at.x}px" style.top="{drag.at.y}px">
      <Single stamp={@shown}/>
    </div>
  }
}

view Single(stamp: Stamp) {
  <Specimen stamps={[Placed { spot: Spot { x: 0, y: 0 }, stamp }]} label="A stamp"/>
}
