// The fields of the order form. They change the stamp that's wanted, and show what it comes to.
import ../rules/country { Settled }
import ../rules/grid { Corner, Side }
import ../rules/landmarks { Need, is_crossing, unmet_need }
import ../rules/order { is_wet }
import ../rules/stamp { Landmark, Stamp, Terrain, Way }

const fixed = "Fixed by a neighbor"

pub view Choices(edit wanted: Stamp, shown: Stamp, settled: Settled) {
  <div class="choices">
    <div class="compass">
      <CornerField corner={:northwest} wanted={edit @wanted} shown={shown} settled={settled}/>
      <SideField side={:north} wanted={edit @wanted} shown={shown} settled={settled}/>
      <CornerField corner={:northeast} wanted={edit @wanted} shown={shown} settled={settled}/>
      <SideField side={:west} wanted={edit @wanted} shown={shown} settled={settled}/>
      <label>
        <span>"Face value"</span>
        <select value={edit @wanted.value}>
          for cents in 1..=9 { <option value="{cents}">"{cents}¢"</option> }
        </select>
      </label>
      <SideField side={:east} wanted={edit @wanted} shown={shown} settled={settled}/>
      <CornerField corner={:southwest} wanted={edit @wanted} shown={shown} settled={settled}/>
      <SideField side={:south} wanted={edit @wanted} shown={shown} settled={settled}/>
      <CornerField corner={:southeast} wanted={edit @wanted} shown={shown} settled={settled}/>
    </div>
    <div class="landmarks" role="radiogroup" aria-label="Landmark">
      <LandmarkField landmark={none} wanted={edit @wanted} shown={shown}/>
      for landmark in Landmark.all {
        <LandmarkField landmark={landmark} wanted={edit @wanted} shown={shown}/>
      }
    </div>
  </div>
}

view CornerField(corner: Corner, edit wanted: Stamp, shown: Stamp, settled: Settled) {
  is_settled = settled.corners[Int(corner)] is not none

  <Field place={corner.name} excuse={if is_settled { fixed } else { "" }}>
    <select
      aria-label="{corner.name} corner"
      aria-describedby="why-{corner.name}"
      disabled={is_settled}
      value={shown.terrain(corner)}
      on.change={@wanted.corners[Int(corner)] = value}
    >
      for terrain in Terrain.all { <option value={terrain.name}>{terrain.name}</option> }
    </select>
  </Field>
}

view SideField(side: Side, edit wanted: Stamp, shown: Stamp, settled: Settled) {
  excuse = if settled.sides[Int(side)] is not none {
    fixed
  } else if is_wet(shown, side) {
    "Only plain by a lake"
  } else {
    ""
  }

  <Field place={side.name} excuse={excuse}>
    <select
      aria-label="{side.name} side"
      aria-describedby="why-{side.name}"
      disabled={excuse != ""}
      value={shown.way(side)}
      on.change={@wanted.sides[Int(side)] = value}
    >
      for way in Way.all {
        <option value={way.name}>
          if way == :blank { "plain" } else { {way.name} }
        </option>
      }
    </select>
  </Field>
}

view LandmarkField(landmark: Landmark?, edit wanted: Stamp, shown: Stamp) {
  name = landmark?.name else "none"
  excuse = why_not(landmark, shown)

  <label class="landmark">
    <input
      class="sr-only"
      type="radio"
      name="landmark"
      aria-label={name}
      aria-describedby="why-{name}"
      disabled={excuse != ""}
      checked={shown.landmark == landmark}
      on.change={@wanted.landmark = landmark}
    />
    <span>
      if landmark is not none and landmark != :bridge {
        <svg viewBox="-19 -20 38 36" aria-hidden="true"><use href="#sprite-{name}"/></svg>
      }
      {name}
    </span>
    <small id="why-{name}">{excuse}</small>
  </label>
}

view Field(place: Str, excuse: Str, children: view()) {
  <label>
    <span class="place">{place}</span> children() <small id="why-{place}">{excuse}</small>
  </label>
}

// This is empty if the choice can be had.
fn why_not(choice: Landmark?, stamp: Stamp) -> Text {
  if is_crossing(stamp) and choice != :bridge { return "A crossing has to have a bridge" }
  landmark = choice else return ""
  unmet_need(landmark, stamp).map(need_in_words) else ""
}

table need_in_words(need: Need) -> Text {
  :crossing         => "Needs railway straight across river"
  :way(way)         => "Needs {way.name}"
  :terrain(terrain) => "Needs {terrain.name}"
  :plain_sides      => "Needs four plain sides"
  :no_lake          => "Can't have a lake"
  :meadows(count)   => "Needs {count} meadow corners"
}
