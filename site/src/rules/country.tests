import ./helpers { country_of, spot }

const spring = """
  .   F
    1 ~
  .   .
  """

// Its river leaves to the south, with the forest to the west of it.
const brook = Stamp {
  serial: 1,
  value: 2,
  corners: [:meadow, :meadow, :meadow, :forest],
  sides: [:blank, :blank, :river, :blank],
}

test "a stamp is turned until it continues the picture" {
  land = country_of(spring)
  expect land.turns_to_fit(brook, spot(1, 0)) == 1
  expect land.turns_to_fit(brook, spot(0, 1)) == 0
}

test "a stamp doesn't stick on another, at a corner, out at sea or the wrong way round" {
  var land = country_of(spring)
  (x, y) = each((0, 0), (1, 1), (5, 5), (1, 0))
  expect not land.stick(Placed { spot: spot(x, y), stamp: brook })
  expect land == country_of(spring)
}

test "once everything is torn off, a new country can start anywhere" {
  var land = country_of(spring)
  expect land.shore() == [spot(1, 0), spot(0, 1)]
  land.tear_off([spot(0, 0)])
  expect land.stick(Placed { spot: spot(5, 5), stamp: brook })
}

test "a stamp that fits no shore can start an island" {
  land = country_of(spring)
  open_water = Stamp { ..brook, corners: [:lake; 4], sides: [:blank; 4] }
  expect land.accepts(Placed { spot: spot(2, 0), stamp: open_water })
  expect not land.accepts(Placed { spot: spot(1, 1), stamp: open_water })
}

test "the spots on offer are just those that accept the stamp" (stamp: Stamp) {
  land = country_of(spring)
  expect land.spots_for(stamp) == all_spots.filter(at => {
    [0, 1, 2, 3].any(turns => land.accepts(Placed { spot: at, stamp: stamp.turned(turns) }))
  })
}
