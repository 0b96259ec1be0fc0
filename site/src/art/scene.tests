import ../rules/order { is_allowed }
import ../rules/stamp { Landmark }
import ./scenery { Scenery }

test "the drawing has the stamp's terrain in each corner, and its way at each side" (stamp: Stamp) {
  drawn = Scene.of(stamp)
  for i, terrain in stamp.corners {
    expect drawn.terrain_at(corner_point(i).toward(middle, 0.2)) == terrain
  }

  for side in Side.all {
    for way in [Way.river, Way.railway] {
      expect (drawn.distance_to(way, gate(side)) < 0.01) == (stamp.way(side) == way)
    }
  }
}

test "the face value never crowds out the landmark" (stamp: Stamp) {
  if stamp.landmark is some(landmark) and landmark != :bridge {
    expect Scenery.of(stamp, Scene.of(stamp)).props.count(prop => prop.name == landmark.name) == 1
  }
}

// Corners are numbered from 0 to 255, and sides from 0 to 80.
fn design(corners: Int, sides: Int, landmark: Landmark?) -> Stamp {
  var stamp = Stamp { ..Stamp.meadow(corners * 81 + sides, value: 9), landmark }
  for i in 0..4 {
    stamp.corners[i] = Terrain.all[corners / Int(4).pow(i) % 4]
    stamp.sides[i] = Way.all[sides / Int(3).pow(i) % 3]
  }

  stamp
}

fn expect_well_drawn(stamp: Stamp) {
  drawn = Scene.of(stamp)
  scenery = Scenery.of(stamp, drawn)
  expect [Way.river, Way.railway].all(way => drawn.distance_to(way, scenery.value_at) >= 14.0)
  for track in drawn.tracks {
    if track.way == :river or stamp.landmark == :bridge { continue }
    expect track.line.all(
      at => drawn.terrain_at(at) != :lake and drawn.distance_to(:river, at) >= 12.0
    )
  }

  landmark = stamp.landmark else return
  if landmark == :bridge { return }
  site =
    scenery.props.first_where(prop => prop.name == landmark.name)?.at else panic("it's missing")
  expect site.distance(scenery.value_at) >= 30.0 and drawn.distance_to(:railway, site) >= 17.0
  if landmark == :sailboat {
    expect [-9.0, 9.0].all(x => drawn.terrain_at(site.plus(Point(x, 9.0))) == :lake)
  } else {
    expect drawn.terrain_at(site) != :lake and drawn.distance_to(:river, site) >= 17.0
  }
}

test "on every design that can be ordered, only a boat is in the water, and nothing is in the way" {
  set_time_limit(5m)
  for corners in 0..256 {
    for sides in 0..81 {
      for choice in 0..=Landmark.all.size {
        stamp = design(corners, sides, Landmark.all.get(choice))
        if is_allowed(stamp) { expect_well_drawn(stamp) }
      }
    }
  }
}

test "the face value doesn't cover the only corner of a lake, if there's more town to cover" {
  pond = Stamp { serial: 0, value: 1, corners: [:town, :town, :lake, :town], sides: [:blank; 4] }
  expect Scene.of(pond).terrain_at(Scenery.of(pond, Scene.of(pond)).value_at) == :town
}
