// Which stamps the printer will make to order, and for how much.
import ./country { Settled }
import ./grid { Side }
import ./landmarks { is_crossing, suits }
import ./stamp { Stamp }

pub const base_price = 10
pub const landmark_price = 3

// In cents.
pub fn price(stamp: Stamp) -> Int {
  claim result == 10 + stamp.value + if stamp.landmark is none { 0 } else { 3 }

  base_price + stamp.value + if stamp.landmark is none { 0 } else { landmark_price }
}

pub fn is_allowed(stamp: Stamp) -> Bool {
  claim result == (keeps_off_lakes(stamp) and has_fitting_landmark(stamp))

  if Side.all.any(side => is_wet(stamp, side) and stamp.way(side) != :blank) { return false }
  if is_crossing(stamp) { return stamp.landmark == :bridge }
  landmark = stamp.landmark else return true
  suits(landmark, stamp)
}

// Whether the side has lake at either end.
pub fn is_wet(stamp: Stamp, side: Side) -> Bool {
  stamp.terrain(side.start()) == :lake or stamp.terrain(side.end()) == :lake
}

// The stamp that the player's choices come to. What's settled comes first, then the corners, the
// sides and the landmark, and each gives way to those before it.
pub fn fitted(wanted: Stamp, settled: Settled) -> Stamp {
  claim result.serial == wanted.serial and result.value == wanted.value
  claim keeps_to(result, settled)

  // Every allowed stamp can be designed, and no other unless the neighbors force it.
  claim if is_allowed(wanted) and keeps_to(wanted, settled) { result == wanted }
  claim is_allowed(result) or any side: Side {
    is_wet(result, side) and settled.sides[Int(side)] is some(:river | :railway)
  }

  var stamp = Stamp { ..wanted, landmark: none }
  for i in 0..4 { stamp.corners[i] = settled.corners[i] else wanted.corners[i] }
  for i, side in Side.all {
    stamp.sides[i] = settled.sides[i]
      else if is_wet(stamp, side) { :blank } else { wanted.sides[i] }
  }

  if is_crossing(stamp) {
    stamp.landmark = :bridge
  } else if wanted.landmark is some(landmark) and suits(landmark, stamp) {
    stamp.landmark = landmark
  }

  stamp
}

spec fn keeps_to(stamp: Stamp, settled: Settled) -> Bool {
  every i in 0..4 {
    (settled.corners[i] is none or settled.corners[i] == stamp.corners[i])
      and (settled.sides[i] is none or settled.sides[i] == stamp.sides[i])
  }
}

spec fn keeps_off_lakes(stamp: Stamp) -> Bool {
  (north, east) = (stamp.way(:north) == :blank, stamp.way(:east) == :blank)
  (south, west) = (stamp.way(:south) == :blank, stamp.way(:west) == :blank)
  (stamp.terrain(:northwest) != :lake or (north and west))
    and (stamp.terrain(:northeast) != :lake or (north and east))
    and (stamp.terrain(:southeast) != :lake or (south and east))
    and (stamp.terrain(:southwest) != :lake or (south and west))
}

spec fn has_fitting_landmark(stamp: Stamp) -> Bool {
  is_plain = every way in stamp.sides { way == :blank }
  meadows = stamp.corners.count(terrain => terrain == :meadow)
  (down, across) = (stamp.way(:north), stamp.way(:west))
  crosses = down == stamp.way(:south)
    and across == stamp.way(:east)
    and down != :blank
    and across != :blank
    and down != across
  crosses == (stamp.landmark == :bridge) and match stamp.landmark {
    none | some(:bridge) => true
    some(:station) => stamp.sides.has(:railway)
    some(:watermill) => stamp.sides.has(:river)
    some(:sailboat) => stamp.corners.has(:lake)
    some(:stag) => stamp.corners.has(:forest)
    some(:church) => stamp.corners.has(:town)
    some(:windmill) => is_plain and meadows >= 3
    some(:castle) => is_plain and meadows >= 2 and not stamp.corners.has(:lake)
  }
}
