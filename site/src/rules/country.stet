// The country is the stamps that have been stuck down and not yet torn off.
import json { Json }
import ./grid { Spot, all_spots }
import ./stamp { Placed, Stamp, agree }

pub type Country { pub readonly stamps: List<Placed> }
  // The picture is continuous, and no stamp lies on another.
  // allow(slow-guard): The sea has room for only 108 stamps.
  claim every a in @stamps {
    every b in @stamps { a == b or agree(a, b) }
  }

pub Country is Json

pub fn Country.new() -> Country { Country { stamps: [] } }

pub fn Country.has(self, spot: Spot) -> Bool { @stamps.any(placed => placed.spot == spot) }

// A stamp needs a neighbor to stick to, unless the whole country has been mailed away.
pub fn Country.is_shore(self, spot: Spot) -> Bool {
  @stamps.is_empty() or (not @has(spot) and @stamps.any(placed => placed.spot.touches(spot)))
}

pub fn Country.shore(self) -> List<Spot> { all_spots.filter(spot => @is_shore(spot)) }

pub fn Country.accepts(self, placed: Placed) -> Bool {
  @is_shore(placed.spot) and @stamps.all(other => agree(placed, other))
}

// The fewest quarter turns that make the stamp fit this spot, if any do.
pub fn Country.turns_to_fit(self, stamp: Stamp, spot: Spot) -> Int? {
  for turns in 0..4 {
    if @accepts(Placed { spot, stamp: stamp.turned(turns) }) { return turns }
  }

  none
}

// Returns false, and changes nothing, if the stamp doesn't fit.
pub fn Country.stick(edit self, placed: Placed) -> Bool {
  claim result == old @accepts(placed)
  claim @stamps == if result { old @stamps + [placed] } else { old @stamps }

  if not @accepts(placed) { return false }
  @stamps.push(placed)
  true
}

pub fn Country.inside(self, tear: [Spot]) -> List<Placed> {
  @stamps.filter(placed => tear.has(placed.spot))
}

pub fn Country.outside(self, tear: [Spot]) -> List<Placed> {
  @stamps.filter(placed => not tear.has(placed.spot))
}

// What remains may be several islands.
pub fn Country.tear_off(edit self, tear: [Spot]) {
  claim @stamps == old @outside(tear)

  @stamps = @outside(tear)
}
