// The country is the stamps that have been stuck down and not yet torn off.
import json { Json }
import ./grid { Corner, Side, Spot, all_spots }
import ./stamp { Placed, Stamp, Terrain, Way, agree }

pub type Country { pub readonly stamps: List<Placed> }
  // The picture is continuous, and no stamp lies on another.
  // allow(slow-guard): The sea has room for only 108 stamps.
  claim every a in @stamps {
    every b in @stamps { a == b or agree(a, b) }
  }

pub Country is Json

pub fn Country.new() -> Country { Country { stamps: [] } }

pub fn Country.has(self, spot: Spot) -> Bool { @stamps.any(placed => placed.spot == spot) }

pub fn Country.is_shore(self, spot: Spot) -> Bool {
  not @has(spot) and @stamps.any(placed => placed.spot.touches(spot))
}

pub fn Country.shore(self) -> List<Spot> { all_spots.filter(spot => @is_shore(spot)) }

pub fn Country.is_continued_by(self, placed: Placed) -> Bool {
  @stamps.all(other => agree(placed, other))
}

// What the stamps around a spot have fixed for it, with none for whatever is still free.
pub data Settled { corners: [Terrain?; 4] = [none; 4], sides: [Way?; 4] = [none; 4] }

pub fn Country.settled_at(self, spot: Spot) -> Settled {
  var settled = Settled {}
  for other in @stamps {
    if (other.spot.x - spot.x).abs() > 1 or (other.spot.y - spot.y).abs() > 1 { continue }
    for i, corner in Corner.all {
      shared = Corner.all.first_where(it => other.spot.crossing(it) == spot.crossing(corner))
      if shared is some(theirs) { settled.corners[i] = other.stamp.terrain(theirs) }
    }

    for i, side in Side.all {
      if spot.beyond(side) == other.spot { settled.sides[i] = other.stamp.way(side.opposite()) }
    }
  }

  settled
}

// The fewest quarter turns after which the stamp continues the picture at this spot, if any do.
pub fn Country.turns_to_fit(self, stamp: Stamp, spot: Spot) -> Int? {
  for turns in 0..4 {
    if @is_continued_by(Placed { spot, stamp: stamp.turned(turns) }) { return turns }
  }

  none
}

// A stray fits nowhere along the shore. No stamp may be thrown away, so it can start an island.
pub fn Country.is_stray(self, stamp: Stamp) -> Bool {
  @shore().all(spot => @turns_to_fit(stamp, spot) is none)
}

pub fn Country.accepts(self, placed: Placed) -> Bool {
  // A stamp that continues the picture may always go beside another.
  claim if any other in @stamps { other.spot.touches(placed.spot) } {
    result == every other in @stamps { agree(placed, other) }
  }

  @is_continued_by(placed) and (@is_shore(placed.spot) or @is_stray(placed.stamp))
}

// Every spot that accepts the stamp, once it's turned the right way.
pub fn Country.spots_for(self, stamp: Stamp) -> List<Spot> {
  candidates = if @is_stray(stamp) { all_spots } else { @shore() }
  candidates.filter(spot => @turns_to_fit(stamp, spot) is not none)
}

// Returns false, and changes nothing, if the stamp doesn't fit.
pub fn Country.stick(edit self, placed: Placed) -> Bool {
  claim result == old @accepts(placed)
  claim @stamps == if result { old @stamps + [placed] } else { old @stamps }

  if not @accepts(placed) { return false }
  @stamps.push(placed)
  true
}

pub fn Country.inside(self, tear: [Spot]) -> List<Placed> {
  @stamps.filter(placed => tear.has(placed.spot))
}

pub fn Country.outside(self, tear: [Spot]) -> List<Placed> {
  @stamps.filter(placed => not tear.has(placed.spot))
}

// What remains may be several islands.
pub fn Country.tear_off(edit self, tear: [Spot]) {
  claim @stamps == old @outside(tear)

  @stamps = @outside(tear)
}

// Unlike a new stamp, a piece that comes back may be an island wherever it lies.
pub fn Country.restore(edit self, piece: [Placed]) {
  require is_one_picture(piece) and every placed in piece { @is_continued_by(placed) }

  @stamps.extend(piece)
}

pub fn is_one_picture(stamps: [Placed]) -> Bool {
  stamps.all(a => stamps.all(b => a == b or agree(a, b)))
}
