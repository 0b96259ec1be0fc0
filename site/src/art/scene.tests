import ./scenery { Scenery }

test "the drawing has the stamp's terrain in each corner, and its way at each side" (stamp: Stamp) {
  drawn = Scene.of(stamp)
  for i, terrain in stamp.corners {
    expect drawn.terrain_at(corner_point(i).toward(middle, 0.2)) == terrain
  }

  for side in Side.all {
    for way in [Way.river, Way.railway] {
      expect (drawn.distance_to(way, gate(side)) < 0.01) == (stamp.way(side) == way)
    }
  }
}

test "the face value never crowds out the landmark" (stamp: Stamp) {
  if stamp.landmark is some(landmark) and landmark != :bridge {
    expect Scenery.of(stamp, Scene.of(stamp)).props.count(prop => prop.name == landmark.name) == 1
  }
}
