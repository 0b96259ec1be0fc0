// Why the piece that a tear frees is never still attached, and what holds each part together.
part of tear

spec fn is_step(from: Crossing, to: Crossing) -> Bool {
  (from.x == to.x and (from.y == to.y + 1 or to.y == from.y + 1))
    or (from.y == to.y and (from.x == to.x + 1 or to.x == from.x + 1))
}

spec fn follows_perforations(trail: [Crossing]) -> Bool {
  every i in 1..trail.size { is_step(trail[i - 1], trail[i]) }
}

proof fn parts_are_loose(parts: [List<Spot>], trail: [Crossing], land: [Spot]) {
  require every part in parts {
    every spot in part { land.has(spot) }
  }

  require every spot in land {
    any part in parts { part.has(spot) }
  }

  require every later in 0..parts.size {
    every earlier in 0..later {
      every a in parts[earlier] {
        every b in parts[later] {
          if a.touches(b) { is_torn_between(trail, a, b) }
        }
      }
    }
  }

  claim every part in parts { is_torn_loose(part, trail, land) }
}

// Whatever comes loose has all of the part, or none of it.
spec fn comes_whole(part: [Spot], trail: [Crossing], land: [Spot]) -> Bool {
  every lifted: List<Spot> {
    if is_torn_loose(lifted, trail, land) {
      every a in part { lifted.has(a) == lifted.has(part[0]) }
    }
  }
}

proof fn chain_comes_whole(part: [Spot], trail: [Crossing], land: [Spot]) {
  require every spot in part { land.has(spot) }
  require every later in 1..part.size {
    any earlier in 0..later {
      part[earlier].touches(part[later]) and not is_torn_between(trail, part[earlier], part[later])
    }
  }

  claim comes_whole(part, trail, land)
  decreases part.size

  if part.size > 1 { chain_comes_whole(part[..part.size - 1], trail, land) }
}
