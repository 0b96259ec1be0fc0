// Why the piece that a tear frees is never still attached.
part of tear

spec fn is_step(from: Crossing, to: Crossing) -> Bool {
  (from.x == to.x and (from.y == to.y + 1 or to.y == from.y + 1))
    or (from.y == to.y and (from.x == to.x + 1 or to.x == from.x + 1))
}

spec fn follows_perforations(trail: [Crossing]) -> Bool {
  every i in 1..trail.size { is_step(trail[i - 1], trail[i]) }
}

spec fn passes(trail: [Crossing], start: Int, end: Int, spot: Spot) -> Int {
  if not (0 <= start < end < trail.size) { return 0 }
  passes(trail, start, end - 1, spot)
    + if is_due_east(trail[end - 1], trail[end], spot) { 1 } else { 0 }
}

// If one spot is above the other, this is the line of crossings that runs east from between them.
spec fn is_in_lane(crossing: Crossing, a: Spot, b: Spot) -> Bool {
  a.x == b.x and crossing.x > a.x and crossing.y == max(a.y, b.y)
}

// A trail that doesn't run between two neighbors can only enter or leave their lane by passing due
// east of just one of them.
proof fn passes_alike(trail: [Crossing], start: Int, end: Int, a: Spot, b: Spot) {
  require follows_perforations(trail) and 0 <= start <= end < trail.size
  require a.touches(b) and not is_torn_between(trail, a, b)
  claim (passes(trail, start, end, a) % 2 == passes(trail, start, end, b) % 2)
    == (is_in_lane(trail[start], a, b) == is_in_lane(trail[end], a, b))
  claim passes(trail, start, end, a) >= 0 and passes(trail, start, end, b) >= 0
  decreases end

  if end > start { passes_alike(trail, start, end - 1, a, b) }
}

// A loop ends where it began, so such neighbors are both inside it or both outside.
proof fn loop_tears_loose(trail: [Crossing], start: Int, end: Int, looped: [Spot], land: [Spot]) {
  require follows_perforations(trail)
    and 0 <= start <= end < trail.size
    and trail[start] == trail[end]
  require every spot: Spot {
    looped.has(spot) == (land.has(spot) and passes(trail, start, end, spot) % 2 == 1)
  }

  claim is_torn_loose(looped, trail, land)

  prove every a in looped {
    every b in land {
      if a.touches(b) and not is_torn_between(trail, a, b) { looped.has(b) }
    }
  } by {
    passes_alike(trail, start, end, a, b)
  }
}

proof fn parts_are_loose(parts: [List<Spot>], trail: [Crossing], land: [Spot]) {
  require every part in parts {
    every spot in part { land.has(spot) }
  }

  require every spot in land {
    any part in parts { part.has(spot) }
  }

  require every later in 0..parts.size {
    every earlier in 0..later {
      every a in parts[earlier] {
        every b in parts[later] {
          if a.touches(b) { is_torn_between(trail, a, b) }
        }
      }
    }
  }

  claim every part in parts { is_torn_loose(part, trail, land) }
}
