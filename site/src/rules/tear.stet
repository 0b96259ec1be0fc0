// A tear is traced from crossing to crossing along the perforations, until a piece comes loose.
import ../art/point { Point, encloses, top_left }
import ./grid { Crossing, Side, Spot, all_spots }
import ./clusters { clusters }

part proofs/tear

pub type Tear { pub readonly trail: List<Crossing> = [], pub readonly piece: List<Spot> = [] }
  // A tear never cuts across a stamp.
  claim every i in 1..@trail.size { @trail[i - 1].steps_to(@trail[i]) == 1 }

pub fn Tear.new() -> Tear { Tear {} }

// Tears on as far as the target. Going back the same way mends the tear.
pub fn Tear.trace(edit self, target: Crossing, land: [Spot]) {
  claim @trail.last() == target
  claim is_torn_loose(@piece, @trail, land)

  while @trail.last() != target { @step_toward(target) }
  @piece = freed_by(@trail, land)
}

// The piece is all land, and the trail runs along every edge between it and the land that stays.
pub spec fn is_torn_loose(piece: [Spot], trail: [Crossing], land: [Spot]) -> Bool {
  every a in piece {
    land.has(a) and every b in land {
      if a.touches(b) and not piece.has(b) { is_torn_between(trail, a, b) }
    }
  }
}

spec fn is_torn_between(trail: [Crossing], a: Spot, b: Spot) -> Bool {
  any i in 1..trail.size { is_edge_between(trail[i - 1], trail[i], a, b) }
}

// The middle of the step is halfway between the middles of the stamps.
spec fn is_edge_between(from: Crossing, to: Crossing, a: Spot, b: Spot) -> Bool {
  from.x + to.x == a.x + b.x + 1 and from.y + to.y == a.y + b.y + 1
}

fn Tear.step_toward(edit self, target: Crossing) {
  end = @trail.last() else return @trail.push(target)
  (dx, dy) = (target.x - end.x, target.y - end.y)
  next = if dx.abs() > dy.abs() {
    Crossing { ..end, x: end.x + if dx > 0 { 1 } else { -1 } }
  } else {
    Crossing { ..end, y: end.y + if dy > 0 { 1 } else { -1 } }
  }

  if @trail.get(@trail.size - 2) == next { _ = @trail.pop() } else { @trail.push(next) }
}

// Adds one stamp to the piece, or takes it out. The trail no longer describes the piece after that.
pub fn Tear.toggle(edit self, spot: Spot) {
  claim every it: Spot { @piece.has(it) == ((old @piece).has(it) != (it == spot)) }

  @trail.clear()
  if @piece.has(spot) { @piece.retain(other => other != spot) } else { @piece.push(spot) }
}

// A stamp that has just been stuck to a traced piece joins it, with any islet that it links to it,
// unless it bridges the tear by linking the piece to the land across it. A piece that was chosen
// stamp by stamp stays as it is.
pub fn Tear.join_or_bridge(edit self, stuck: Spot, land: [Spot]) {
  require land.has(stuck)
  spec was_loose = is_torn_loose(old @piece, old @trail, land.filter(spot => spot != stuck))
  claim @trail == old @trail
  claim if was_loose and not @trail.is_empty() { is_torn_loose(@piece, @trail, land) }

  // Unless the tear is bridged, all of the piece stays lifted, with no more than it has to bring.
  claim every lifted: List<Spot> {
    if not (old @piece).is_empty()
        and lifts_without_bridging(old @piece, lifted, stuck, @trail, land) {
      (every a in old @piece { @piece.has(a) }) and every a in @piece { lifted.has(a) }
    }
  }

  if @trail.is_empty() { return }
  linked = parts_of(@trail, land).first_where(part => part.has(stuck)) else panic("it isn't land")
  prove every a in land {
    if a.touches(stuck) and not linked.has(a) { is_torn_between(@trail, a, stuck) }
  }

  links_piece = linked.any(spot => @piece.has(spot))
  added = linked.filter(spot => not @piece.has(spot))
  links_far_side = added.any(spot => spot != stuck and @piece.any(it => it.touches(spot)))
  bridges_tear = links_piece and links_far_side
  joins_piece = links_piece and not links_far_side
  if @piece.is_empty() or bridges_tear {
    @piece = freed_by(@trail, land)
  } else if joins_piece {
    @piece.extend(added)
  }
}

// The lifted stamps include the piece, and come loose without any of the older land across the tear
// from it. If the new stamp has bridged the tear, there are none that do.
spec fn lifts_without_bridging(
  piece: [Spot],
  lifted: [Spot],
  stuck: Spot,
  trail: [Crossing],
  land: [Spot],
) -> Bool {
  is_torn_loose(lifted, trail, land) and every a in piece {
    lifted.has(a) and every b in lifted { b == stuck or piece.has(b) or not a.touches(b) }
  }
}

// Takes the rest of the island in place of the piece.
pub fn Tear.swap_sides(edit self, land: [Spot]) { @piece = @other_side(land) }

pub fn Tear.other_side(self, land: [Spot]) -> List<Spot> {
  islands = clusters(land, (a, b) => a.touches(b))
  torn = islands.filter(island => island.any(spot => @piece.has(spot)))
  torn.flatten().filter(spot => not @piece.has(spot))
}

// If any land lies in a loop, the loops decide. Otherwise the tear has to run from coast to coast.
fn freed_by(trail: [Crossing], land: [Spot]) -> List<Spot> {
  proved require follows_perforations(trail)
  claim is_torn_loose(result, trail, land)

  parts = parts_of(trail, land)
  freed_by_loops(trail, land, parts) else freed_from_coast_to_coast(trail, land, parts)
}

// Loops free the outermost land that they enclose, so a loop within a loop leaves a hole. Returns
// none if they enclose no land.
fn freed_by_loops(trail: [Crossing], land: [Spot], parts: [List<Spot>]) -> List<Spot>? {
  proved require every part in parts { is_torn_loose(part, trail, land) }
  claim if result is some(piece) { is_torn_loose(piece, trail, land) }

  depths = loop_depths(trail)
  least = try land.map(spot => depths[spot]).filter(depth => depth > 0).min()
  outermost = parts.filter(part => depths[part[0]] == least)
  land.filter(spot => outermost.any(part => part.has(spot)))
}

// Of the parts that have been cut from other land, this is the one that the tear curls around most.
// If there's nothing to choose between them, as with a straight tear, it's the smallest.
fn freed_from_coast_to_coast(trail: [Crossing], land: [Spot], parts: [List<Spot>]) -> List<Spot> {
  claim result.is_empty() or parts.has(result)

  cut_off =
    parts.filter(part => land.any(spot => not part.has(spot) and part.any(it => it.touches(spot))))
  cut_off.max_by(part => (percent_curled_around(trail, part), -part.size)) else []
}

// How much of the part would be inside the trail, if a straight line joined its ends. It's a share,
// so that a large part doesn't win by its size, and it's rounded down to a whole percent.
fn percent_curled_around(trail: [Crossing], part: [Spot]) -> Int {
  outline = trail.map(crossing => Point.of(crossing))
  inside = part.count(spot => encloses(outline, top_left(spot).plus(Point(50.0, 50.0))))
  inside * 100 / part.size
}

// The islands, once they've been cut wherever the trail runs.
fn parts_of(trail: [Crossing], land: [Spot]) -> List<List<Spot>> {
  proved require follows_perforations(trail)
  claim every part in result {
    is_torn_loose(part, trail, land) and comes_whole(part, trail, land)
  }

  parts = clusters(land, (a, b) => a.touches(b) and not runs_between(trail, a, b))
  prove every part in parts { is_torn_loose(part, trail, land) } by {
    parts_are_loose(parts, trail, land)
  }

  prove every part in parts { comes_whole(part, trail, land) } by {
    chain_comes_whole(part, trail, land)
  }

  parts
}

// A spot's depth is the fewest times that a path to it from beyond the sea has to cross the trail.
// An edge counts once, however often and in whatever order it was traced.
fn loop_depths(trail: [Crossing]) -> Map<Spot, Int> {
  var torn = Set<(Crossing, Crossing)>()
  for i in 1..trail.size {
    torn.add((trail[i - 1], trail[i]))
    torn.add((trail[i], trail[i - 1]))
  }

  // Each of these is a spot to enter, the side to enter it by, and the depth outside that side.
  var entrances = Deque<(Spot, Side, Int)>()
  for spot in all_spots {
    for side in Side.all {
      if spot.beyond(side) is none { entrances.push_back((spot, side, 0)) }
    }
  }

  var depths = Map<Spot, Int>()
  while entrances.pop_front() is some((spot, side, outside)) {
    is_torn = torn.has((spot.crossing(side.start()), spot.crossing(side.end())))
    depth = if is_torn { outside + 1 } else { outside }
    if depths.get(spot) is some(known) and known <= depth { continue }
    depths[spot] = depth
    for exit in Side.all {
      if spot.beyond(exit) is some(next) { entrances.push_back((next, exit.opposite(), depth)) }
    }
  }

  depths
}

pub fn runs_between(trail: [Crossing], a: Spot, b: Spot) -> Bool {
  claim if follows_perforations(trail) and a.touches(b) { result == is_torn_between(trail, a, b) }

  side = Side.all.first_where(it => a.beyond(it) == b) else return false
  ends = [a.crossing(side.start()), a.crossing(side.end())]
  any i in 1..trail.size { ends.has(trail[i - 1]) and ends.has(trail[i]) }
}
