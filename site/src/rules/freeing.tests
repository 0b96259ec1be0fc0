// Which piece a tear frees, for winding tears on ragged land, compared with flooding the paper.
import random { Rng }
import ./grid { Crossing, Spot }
import ./helpers { spot }
import ./squares { Square, across_edges, areas, flood, is_on_chart, offshore, ragged_land }
import ./tear { Tear }

fn spots_of(squares: [Square]) -> List<Spot> { squares.map(((x, y)) => spot(x, y)) }

fn squares_of(spots: [Spot]) -> List<Square> { spots.map(it => (Int(it.x), Int(it.y))).sorted() }

fn traced(stops: [Square], land: [Square]) -> Tear {
  var tear = Tear()
  for i, (x, y) in stops {
    // Only the last piece is looked at, so the others are worked out on no land, which is quicker.
    tear.trace(Crossing { x, y }, if i == stops.size - 1 { spots_of(land) } else { [] })
  }

  tear
}

// Floods the squares that `is_open`, without crossing the tear. An edge goes by its middle, counted
// in half stamps.
fn reach(start: Square, tear: Tear, is_open: fn(Square) -> Bool) -> Set<Square> {
  var torn = Set<Square>()
  for i in 1..tear.trail.size {
    torn.add((tear.trail[i - 1].x + tear.trail[i].x, tear.trail[i - 1].y + tear.trail[i].y))
  }

  flood(start, from => {
    across_edges(from)
      .filter(to => is_open(to) and not torn.has((from.0 + to.0 + 1, from.1 + to.1 + 1)))
  })
}

// The parts that the tear has split an island into.
fn fragments(tear: Tear, land: [Square]) -> List<List<Square>> {
  islands = areas(land).map(island => island.sorted())
  var parts = List<List<Square>>()
  for start in land {
    if parts.any(part => part.has(start)) { continue }
    parts.push(reach(start, tear, it => land.has(it)).keys().sorted())
  }

  parts.filter(part => not islands.has(part))
}

fn fenced_in(tear: Tear, land: [Square]) -> List<Square> {
  outside = reach(offshore, tear, is_on_chart)
  land.filter(it => not outside.has(it)).sorted()
}

// A hand that wanders from some stamp, and often doubles back or crosses its own path.
fn scribble(land: [Square], edit rng: Rng) -> List<Square> {
  var stops: List<Square> = [land[0]]
  stride = rng.between(1, 5)
  for i in 0..rng.between(1, 25) {
    (x, y) = (stops[i].0 + rng.between(-stride, stride), stops[i].1 + rng.between(-stride, stride))
    stops.push((x.clamp(0, 12), y.clamp(0, 9)))
  }

  stops
}

// Every crossing of a loop that never touches itself. It starts around one stamp, and has its edges
// pushed outward.
fn winding_loop(land: [Square], edit rng: Rng) -> List<Square> {
  either_way(widened(around(land[0]), rng.below(150), edit rng), edit rng)
}

fn around(square: Square) -> List<Square> {
  (x, y) = square
  [(x, y), (x + 1, y), (x + 1, y + 1), (x, y + 1)]
}

fn widened(take round: List<Square>, pushes: Int, edit rng: Rng) -> List<Square> {
  for _ in 0..pushes {
    first = rng.below(round.size)
    round = round[first..].list() + round[..first]
    (a, b, c) = (round[0], round[1], round[2])
    (dx, dy) = (b.1 - a.1, a.0 - b.0)
    is_dent = (c.0 - b.0, c.1 - b.1) == (dx, dy)
    detour: List<Square> = if is_dent {
      [(a.0 + dx, a.1 + dy)]
    } else {
      [(a.0 + dx, a.1 + dy), (b.0 + dx, b.1 + dy)]
    }

    if detour.all(it => 0 <= it.0 <= 12 and 0 <= it.1 <= 9 and not round.has(it)) {
      round = [a].list() + detour + round[if is_dent { 2 } else { 1 }..]
    }
  }

  round
}

fn either_way(take round: List<Square>, edit rng: Rng) -> List<Square> {
  if rng.chance(0.5) { round.reversed() } else { round }
}

fn edges_of(round: [Square]) -> List<Square> {
  List.filled_by(round.size, i => {
    (from, to) = (round[i], round[(i + 1) % round.size])
    (from.0 + to.0, from.1 + to.1)
  })
}

// An inner loop and an outer one, which may meet at crossings but share no edge.
fn nested_loops(edit rng: Rng) -> (List<Square>, List<Square>) {
  loop {
    inner = widened(around((rng.between(1, 10), rng.between(1, 7))), rng.below(12), edit rng)
    var outer = copy inner
    for _ in 0..30 {
      outer = widened(outer, 10, edit rng)
      if edges_of(inner).any(edge => edges_of(outer).has(edge)) { continue }
      return (either_way(inner, edit rng), either_way(outer, edit rng))
    }
  }
}

// The crossings of a straight path from the inner loop to the outer one.
fn spoke(inner: [Square], outer: [Square], edit rng: Rng) -> List<Square> {
  heading = rng.below(4)
  var at = inner[rng.below(inner.size)], path = List<Square>()
  loop {
    if inner.has(at) { path.clear() }
    path.push(at)
    if outer.has(at) { return path }
    at = across_edges(at)[heading]
  }
}

// Goes right round a loop, and then on as far as `to`.
fn lap(round: [Square], from: Square, to: Square) -> List<Square> {
  start = round.find(from) else panic("that isn't on the loop")
  var stops = List<Square>()
  while stops.size <= round.size or stops.last() != to {
    stops.push(round[(start + stops.size) % round.size])
  }

  stops
}

test "a scribble frees only land that it has torn loose, and frees some if there is any" (
  seed: u32,
) {
  var rng = random.new(seed)
  land = ragged_land(edit rng)
  tear = traced(scribble(land, edit rng), land)
  piece = squares_of(tear.piece)
  (fenced, parts) = (fenced_in(tear, land), fragments(tear, land))
  if fenced.is_empty() {
    expect if parts.is_empty() { piece.is_empty() } else { parts.has(piece) }
  } else {
    expect not piece.is_empty() and piece == fenced.filter(it => piece.has(it))
    for start in piece {
      expect reach(start, tear, it => land.has(it)).all(it => piece.has(it))
    }
  }
}

test "a winding loop frees just the land in it, however far round it goes again" (seed: u32) {
  var rng = random.new(seed)
  land = ragged_land(edit rng)
  round = winding_loop(land, edit rng)
  for overshoot in [0, rng.below(round.size), round.size, rng.below(3 * round.size)] {
    tear = traced(List.filled_by(round.size + 1 + overshoot, i => round[i % round.size]), land)
    expect squares_of(tear.piece) == fenced_in(tear, land)
  }
}

test "an inner loop leaves a hole, in any order and however the stroke ends" (seed: u32) {
  var rng = random.new(seed)
  land = ragged_land(edit rng)
  (inner, outer) = nested_loops(edit rng)
  hole = fenced_in(traced(inner + [inner[0]], []), land)
  ring = fenced_in(traced(outer + [outer[0]], []), land).filter(it => not hole.has(it))
  var there = spoke(inner, outer, edit rng), back = spoke(inner, outer, edit rng)
  if back.any(it => there.has(it)) { back = copy there }  // Two that met would close a third loop.
  for (first, second) in [(inner, outer), (outer, inner)] {
    (arrival, departure) = (there[there.size - 1], back[back.size - 1])
    opening = lap(first, first[0], there[0])
    for ending in [
      lap(second, arrival, arrival),
      lap(second, arrival, departure),
      lap(second, arrival, departure) + [back[0]],
      lap(second, arrival, departure) + lap(first, back[0], first[0]),
    ] {
      // An outer loop that takes in only sea doesn't count.
      expect squares_of(traced(opening + ending, land).piece)
        == if ring.is_empty() { hole } else { ring }
    }

    there.reverse()
    back.reverse()
  }
}

test "a loop that's left open frees the smallest part that it curls right around" (seed: u32) {
  var rng = random.new(seed)
  land = ragged_land(edit rng)
  round = winding_loop(land, edit rng)
  inside = fenced_in(traced(round + [round[0]], land), land)
  tear = traced(round, land)
  curled = fragments(tear, land).filter(part => part.all(it => inside.has(it)))
  smallest = curled.map(part => part.size).min() else return
  expect curled.has(squares_of(tear.piece)) and tear.piece.size == smallest
}

test "a straight tear frees the smallest part" (seed: u32, is_upright: Bool) {
  var rng = random.new(seed)
  land = ragged_land(edit rng)
  (x, y) = land[0]
  tear = traced(if is_upright { [(x, 0), (x, 9)] } else { [(12, y), (0, y)] }, land)
  parts = fragments(tear, land)
  expect tear.piece.size == (parts.map(part => part.size).min() else 0)
  expect parts.is_empty() or parts.has(squares_of(tear.piece))
}

test "the other side is the rest of each island that the piece is on" (seed: u32) {
  var rng = random.new(seed)
  land = ragged_land(edit rng)
  var tear = traced(scribble(land, edit rng), land)
  piece = squares_of(tear.piece)
  torn_islands = areas(land).filter(island => island.any(it => piece.has(it)))
  tear.swap_sides(spots_of(land))
  expect (piece + squares_of(tear.piece)).sorted() == torn_islands.flatten().sorted()
}

test "a piece takes in a new stamp just if it's stuck to it, and is otherwise kept" (
  seed: u32,
  swaps: Bool,
) {
  var rng = random.new(seed)
  land = ragged_land(edit rng)
  (stuck, older) = (land[0], land[1..])
  var tear = traced(scribble(land, edit rng), older)
  if swaps { tear.swap_sides(spots_of(older)) }
  piece = squares_of(tear.piece)
  held = reach(stuck, tear, it => land.has(it)).keys().filter(it => it != stuck)
  tear.join_or_bridge(spot(stuck.0, stuck.1), spots_of(land))
  if piece.is_empty() { return }
  if not held.any(it => piece.has(it)) {
    expect squares_of(tear.piece) == piece
  } else if held.all(it => piece.has(it)) {
    expect squares_of(tear.piece) == (piece + [stuck]).sorted()
  }
}

test "a stamp on any square by the piece lifts all that it links, unless it bridges the tear" (
  seed: u32,
  swaps: Bool,
) {
  var rng = random.new(seed)
  older = ragged_land(edit rng).filter(_ => not rng.chance(0.25))  // This leaves more islets.
  if older.is_empty() { return }
  var before = traced(scribble(older, edit rng), older)
  if swaps { before.swap_sides(spots_of(older)) }
  piece = squares_of(before.piece)
  around_piece = Set.of(piece.flat_map(across_edges)).keys().filter(it => not piece.has(it))
  across_tear = around_piece.filter(it => older.has(it))
  for stuck in around_piece.filter(it => not older.has(it) and Spot.at(it.0, it.1) is not none) {
    land = older + [stuck]
    var tear = copy before
    tear.join_or_bridge(spot(stuck.0, stuck.1), spots_of(land))
    held = reach(stuck, tear, it => land.has(it))
    expected = if not held.any(it => piece.has(it)) {
      piece
    } else if held.any(it => across_tear.has(it)) {
      squares_of(traced(before.trail.map(it => (it.x, it.y)), land).piece)
    } else {
      land.filter(it => piece.has(it) or held.has(it)).sorted()
    }

    expect squares_of(tear.piece) == expected
  }
}
