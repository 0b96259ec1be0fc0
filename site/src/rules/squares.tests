// Squared paper, on which the tests' slow models work things out by flooding. It shares no code
// with the rules.
import random { Rng }

pub type Square = (Int, Int)

pub fn across_edges(from: Square) -> List<Square> {
  (x, y) = from
  [(x, y - 1), (x + 1, y), (x, y + 1), (x - 1, y)]
}

pub fn across_corners(from: Square) -> List<Square> {
  (x, y) = from
  [(x - 1, y - 1), (x + 1, y - 1), (x + 1, y + 1), (x - 1, y + 1)]
}

pub fn flood(start: Square, onward: fn(Square) -> List<Square>) -> Set<Square> {
  var wet = Set<Square>(), waiting: List<Square> = [start]
  while waiting.pop() is some(next) {
    if wet.has(next) { continue }
    wet.add(next)
    waiting.append(onward(next))
  }

  wet
}

// The groups of squares that are joined along edges.
pub fn areas(squares: [Square]) -> List<List<Square>> {
  all = Set.of(squares)
  var found = List<List<Square>>()
  for start in squares {
    if found.any(area => area.has(start)) { continue }
    wet = flood(start, from => across_edges(from).filter(to => all.has(to)))
    found.push(squares.filter(it => wet.has(it)))
  }

  found
}

// The chart is the whole sea, with a margin of one square that's never land.
pub const offshore: Square = (-1, -1)

pub fn is_on_chart(square: Square) -> Bool { -1 <= square.0 <= 12 and -1 <= square.1 <= 9 }

// A rectangle anywhere in the sea, eaten away into holes, bays and islets.
pub fn ragged_land(edit rng: Rng) -> List<Square> {
  (width, height) = (rng.between(1, 12), rng.between(1, 9))
  (left, top) = (rng.between(0, 12 - width), rng.between(0, 9 - height))
  erosion = [0.0, 0.05, 0.15, 0.3][rng.below(4)]
  var land = List<Square>()
  for y in top..top + height {
    for x in left..left + width {
      if land.is_empty() or not rng.chance(erosion) { land.push((x, y)) }
    }
  }

  rng.shuffle(edit land)
  land
}
