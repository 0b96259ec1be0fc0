// The buttons that zoom the map and move its view. They stand beside it, so they hide none of it.
import icons { Icon }
import extra/zoomable/buttons { Buttons }
import ../rules/grid { Side }
import ../state/camera

pub view Helm() {
  <div class="helm" role="group" aria-label="View of the map">
    // The camera takes smaller steps than the doubling and halving that these ask for.
    <Buttons
      can_zoom_in={camera.can_zoom_in}
      can_zoom_out={camera.is_zoomed}
      on.zoom={
        if value > 1.0 {
          camera.zoom_in()
        } else if value > 0.0 {
          camera.zoom_out()
        } else {
          camera.show_all()
        }
      }
    />
    <div class="arrows">
      <Arrow side={:west}><Icon name={icons.arrow_left}/></Arrow>
      <Arrow side={:north}><Icon name={icons.arrow_up}/></Arrow>
      <Arrow side={:south}><Icon name={icons.arrow_down}/></Arrow>
      <Arrow side={:east}><Icon name={icons.arrow_right}/></Arrow>
    </div>
  </div>
}

view Arrow(side: Side, children: view()) {
  <button
    class="icon"
    aria-label="Look {side.name}"
    title="Look {side.name}"
    disabled={not camera.is_zoomed}
    on.click={camera.nudge(side)}
  >
    children()
  </button>
}
