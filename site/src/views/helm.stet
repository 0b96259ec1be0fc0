// The buttons that zoom the map and move its view. They stand beside it, so they hide none of it.
import icons { Icon }
import extra/zoomable/buttons { Buttons }
import ../rules/grid { Side }
import ../state/camera { Look }

pub view Helm() {
  <div class="helm" role="group" aria-label="View of the map">
    <Buttons
      can_zoom_in={camera.can_zoom_in}
      can_zoom_out={camera.is_zoomed}
      on.zoom={camera.look(look_for(value))}
    />
    <div class="arrows">
      <Arrow side={:west}><Icon name={icons.arrow_left}/></Arrow>
      <Arrow side={:north}><Icon name={icons.arrow_up}/></Arrow>
      <Arrow side={:south}><Icon name={icons.arrow_down}/></Arrow>
      <Arrow side={:east}><Icon name={icons.arrow_right}/></Arrow>
    </div>
  </div>
}

// The buttons ask for a factor of 2, a half or 0, but the camera takes smaller steps.
fn look_for(factor: F64) -> Look {
  if factor > 1.0 { :closer } else if factor > 0.0 { :wider } else { :whole }
}

view Arrow(side: Side, children: view()) {
  <button
    class="icon"
    aria-label="Look {side.name}"
    title="Look {side.name}"
    disabled={not camera.is_zoomed}
    on.click={camera.look(:toward(side))}
  >
    children()
  </button>
}
