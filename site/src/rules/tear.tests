import ./grid { all_spots }
import ./helpers { spot }

// Three stamps by three, and an islet that no tear here goes near.
const land = all_spots.filter(it => (it.x < 3 and it.y < 3) or (it.x == 8 and it.y == 8))

fn traced(stops: [(Int, Int)]) -> Tear {
  var tear = Tear()
  for (x, y) in stops { tear.trace(Crossing { x, y }, land) }
  tear
}

fn piece_of(tear: Tear) -> List<(Int, Int)> {
  tear.piece.map(it => (Int(it.x), Int(it.y))).sorted()
}

test "a straight tear frees the smaller side, which can be swapped for the other" {
  var tear = traced([(2, 0), (2, 3)])
  expect piece_of(tear) == [(2, 0), (2, 1), (2, 2)]
  tear.swap_sides(land)
  expect piece_of(tear) == [(0, 0), (0, 1), (0, 2), (1, 0), (1, 1), (1, 2)]
}

test "a curled tear frees what it curls around, even if that's the larger side" {
  expect traced([(0, 0), (2, 0), (2, 3), (0, 3)]).piece.size == 6
}

test "a tear that curls around most of the larger side frees all of it" {
  expect traced([(1, 0), (2, 0), (2, 3), (0, 3)]).piece.size == 6
}

test "a stroke that skips crossings keeps close to its line" {
  stairs = traced([(0, 0), (2, 2)]).trail.map(it => (it.x, it.y))
  expect stairs == [(0, 0), (0, 1), (1, 1), (1, 2), (2, 2)]
}

test "a loop frees its inside, even if it overshoots" {
  expect piece_of(traced([(1, 1), (2, 1), (2, 2), (1, 2), (1, 0)])) == [(1, 1)]
}

test "a loop that's traced twice still frees its inside" {
  round = [(2, 0), (2, 3), (0, 3), (0, 0)]
  expect traced([(0, 0)].list() + round + round).piece == land.filter(it => it.x < 2)
}

test "a loop around the islet frees it, though a longer one goes round nothing but sea" {
  tear = traced([(8, 8), (9, 8), (9, 9), (8, 9), (8, 2), (11, 2), (11, 5), (7, 5)])
  expect piece_of(tear) == [(8, 8)]
}

test "a figure of eight frees both of its halves" {
  expect piece_of(traced([(0, 0), (1, 0), (1, 2), (2, 2), (2, 1), (0, 1), (0, 0)]))
    == [(0, 0), (1, 1)]
}

test "a loop within a loop leaves a hole" {
  tear = traced([(1, 0), (3, 0), (3, 3), (0, 3), (0, 1), (2, 1), (2, 2), (1, 2), (1, 0)])
  expect piece_of(tear) == [(0, 1), (0, 2), (1, 0), (1, 2), (2, 0), (2, 1), (2, 2)]
}

test "an inner loop that shares an edge with the outer one leaves no hole" {
  tear = traced([(0, 0), (3, 0), (3, 3), (0, 3), (0, 0), (2, 0), (2, 1), (1, 1), (1, 0)])
  expect tear.piece.size == 9
}

test "two loops that lie apart both come loose" {
  tear = traced([(1, 0), (1, 1), (0, 1), (0, 0), (3, 0), (3, 2), (2, 2), (2, 0)])
  expect piece_of(tear) == [(0, 0), (2, 0), (2, 1)]
}

test "nothing comes loose from a tear that stops short, follows the coast or is taken back" {
  expect traced([(1, 0), (1, 2)]).piece.is_empty()
  expect traced([(0, 0), (3, 0), (3, 3)]).piece.is_empty()
  expect traced([(1, 0), (1, 3), (1, 2)]) == traced([(1, 0), (1, 2)])
}

test "stamps can be added to a traced piece, and taken out" {
  var tear = traced([(2, 0), (2, 3)])
  tear.toggle(spot(2, 0))
  tear.toggle(spot(1, 1))
  expect piece_of(tear) == [(1, 1), (2, 1), (2, 2)] and tear.trail.is_empty()
}

test "land that grows round the end of a tear holds the piece, until that's torn too" {
  var tear = traced([(2, 0), (2, 3)])
  grown = land + [spot(1, 3), spot(2, 3)]
  tear.join_or_bridge(spot(2, 3), grown)
  expect tear.piece.is_empty()
  tear.trace(Crossing { x: 2, y: 4 }, grown)
  expect piece_of(tear) == [(2, 0), (2, 1), (2, 2), (2, 3)]
}

test "a stamp that links two headlands on one side of the tear doesn't bridge it" {
  bay = [spot(0, 0), spot(0, 1), spot(0, 2), spot(1, 0), spot(1, 2), spot(2, 2)]
  var tear = Tear()
  for y in [0, 3] { tear.trace(Crossing { x: 1, y }, bay) }
  expect piece_of(tear) == [(1, 0)]
  tear.join_or_bridge(spot(1, 1), bay + [spot(1, 1)])
  expect piece_of(tear) == [(1, 0), (1, 1), (1, 2), (2, 2)]
}

test "a stamp that's stuck in an empty loop is loose, and one beside a clicked piece stays out" {
  grown = land + [spot(3, 0)]
  var looped = traced([(3, 0), (4, 0), (4, 1), (3, 1), (3, 0)]), clicked = Tear()
  clicked.toggle(spot(2, 0))
  looped.join_or_bridge(spot(3, 0), grown)
  clicked.join_or_bridge(spot(3, 0), grown)
  expect piece_of(looped) == [(3, 0)] and piece_of(clicked) == [(2, 0)]
}

test "a loop around any rectangle frees just the land in it" (a: Spot, b: Spot) {
  (left, right) = (min(a.x, b.x), max(a.x, b.x) + 1)
  (top, bottom) = (min(a.y, b.y), max(a.y, b.y) + 1)
  tear = traced([(left, top), (right, top), (right, bottom), (left, bottom), (left, top)])
  expect tear.piece == land.filter(it => left <= it.x < right and top <= it.y < bottom)
}
