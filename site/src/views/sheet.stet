// Draws stamps, alone or joined into a sheet.
import ../art/frame { Frame }
import ../art/outline { paper_margin }
import ../art/point { path_through, top_left }
import ../art/scene { Scene, Track }
import ../art/scenery { Scenery }
import ../rules/stamp { Placed, Stamp }

// A picture of some stamps by themselves. Its aspect ratio keeps its room while it's out of sight
// and not laid out.
pub view Specimen(stamps: [Placed], label: Str) {
  live bounds = Frame.around(stamps.map(placed => placed.spot), 3.0)

  <svg
    class="specimen"
    viewBox={@bounds.view_box()}
    width={@bounds.size.x}
    height={@bounds.size.y}
    style.aspect-ratio="{@bounds.size.x} / {@bounds.size.y}"
    role="img"
    aria-label={label}
  >
    <Sheet stamps={stamps}/>
  </svg>
}

pub view Sheet(stamps: [Placed]) {
  live spots = stamps.map(placed => placed.spot)

  for placed in stamps key placed.stamp.serial {
    <use
      class="shadow"
      href="#perforated"
      x={top_left(placed.spot).x + 0.7}
      y={top_left(placed.spot).y + 1.5}
    />
  }
  for placed in stamps key placed.stamp.serial {
    <g class="stamp" transform="translate({top_left(placed.spot).svg()})">
      <g class="print" clip-path="url(#perforations)">
        <Picture stamp={placed.stamp}/>
        <path class="keyline" d={paper_margin(placed.spot, @spots)}/>
        <use class="teeth" href="#perforated"/>
      </g>
    </g>
  }
}

view Picture(stamp: Stamp) {
  live scene = Scene.of(stamp)
  live scenery = Scenery.of(stamp, @scene)

  <rect class="meadow" width="100" height="100"/>
  for i, region in @scene.regions key i {
    <path class="ground-{region.terrain.name}" d={path_through(region.outline)}/>
    if not region.border.is_empty() {
      <path class="border-{region.terrain.name}" d={path_through(region.border)}/>
    }
  }
  if stamp.sides.has(:river) {
    <River tracks={@scene.tracks.filter(track => track.way == :river)}/>
  }
  <rect width="100" height="100" fill="url(#engraving)"/>
  if stamp.landmark == :bridge { <Bridge is_upright={stamp.way(:north) == :railway}/> }
  if stamp.sides.has(:railway) {
    <Railway tracks={@scene.tracks.filter(track => track.way == :railway)}/>
  }
  <g class="props">
    for i, prop in @scenery.props key i {
      <use href="#sprite-{prop.name}" x={prop.at.x.to_fixed(1)} y={prop.at.y.to_fixed(1)}/>
    }
  </g>
  <g class="value ink-{stamp.value}" transform="translate({@scenery.value_at.svg()})">
    <rect x="-11" y="-8.5" width="22" height="17" rx="4"/>
    <text y="4.4">"{stamp.value}"<tspan>"¢"</tspan></text>
  </g>
}

fn course(tracks: [Track]) -> Text { tracks.map(track => path_through(track.line)).join("") }

// A path of no length is drawn as its cap, which makes a spring or a buffer stop.
fn dead_end(tracks: [Track]) -> Text {
  track = tracks.first_where(it => it.is_dead_end) else return ""
  "M{track.line[track.line.size - 1].svg()}h.01"
}

view River(tracks: [Track]) {
  <path class="spring-bank" d={dead_end(tracks)}/>
  <path class="bank" d={course(tracks)}/>
  <path class="spring" d={dead_end(tracks)}/>
  <path class="river" d={course(tracks)}/>
  <path class="current" d={course(tracks)}/>
}

view Railway(tracks: [Track]) {
  <path class="ballast" d={course(tracks)}/>
  <path class="rails" d={course(tracks)}/>
  <path class="between-rails" d={course(tracks)}/>
  <path class="sleepers" d={course(tracks)}/>
  <path class="buffer" d={dead_end(tracks)}/>
}

view Bridge(is_upright: Bool) {
  <g class="bridge" transform="rotate({if is_upright { 90 } else { 0 }} 50 50)">
    <path class="piers" d="M26 40h7v20h-7ZM67 40h7v20h-7Z"/>
    <path d="M30 43Q50 21 70 43ZM38 36l4 7 8-11 8 11 4-7M30 57Q50 79 70 57ZM38 64l4-7 8 11 8-11 4 7"/>
  </g>
}
