import ./stamp { Placed }

test "each new stamp fits the shore, and makes sense as a picture" (seed: u32) {
  var rng = random.new(seed), land = Country()
  for serial in 0..12 {
    printed = design(serial, land, [:sights(:bridge, 1), :whole(:lake)], edit rng)
    expect serial == 0 or not land.is_stray(printed)
    if printed.landmark is some(landmark) { expect suits(landmark, printed) }
    for side in Side.all {
      is_wet = printed.terrain(side.start()) == :lake or printed.terrain(side.end()) == :lake
      expect not is_wet or printed.way(side) == :blank
    }

    spot = pick(land.spots_for(printed), edit rng)
    turns = land.turns_to_fit(printed, spot) else panic("that spot was offered")
    expect land.stick(Placed { spot, stamp: printed.turned(turns) })
  }
}
