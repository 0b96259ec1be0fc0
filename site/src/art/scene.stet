// Lays out the ground, rivers and railways of one stamp. Every line meets the stamp's edge squarely
// and at a fixed place, so that it runs on into whichever stamp is next to it.
import math { pi, tau }
import random { Rng }
import ../rules/grid { Corner, Side }
import ../rules/stamp { Stamp, Terrain, Way }
import ./point { Point, encloses, stamp_size }

pub const middle = Point(50.0, 50.0)
const curve_steps = 16

pub data Region { terrain: Terrain, outline: List<Point>, border: List<Point> }
pub data Track { way: Way, line: List<Point>, is_dead_end: Bool = false }
pub data Scene { regions: List<Region>, tracks: List<Track> }

pub fn Scene.of(stamp: Stamp) -> Scene {
  var rng = random.new(stamp.serial)
  Scene {
    regions: [Terrain.town, Terrain.forest, Terrain.lake].flat_map(
      terrain => regions(stamp, terrain, edit rng)
    ),
    tracks: [Way.river, Way.railway].flat_map(way => tracks(stamp, way, edit rng)),
  }
}

pub fn Scene.terrain_at(self, point: Point) -> Terrain {
  @regions.last_where(region => encloses(region.outline, point))?.terrain else :meadow
}

// How far it is to the nearest river or railway, or a stamp's width if there's none.
pub fn Scene.distance_to(self, way: Way, point: Point) -> F64 {
  var nearest = stamp_size
  for track in @tracks {
    if track.way != way { continue }
    for step in track.line { nearest = min(nearest, step.distance(point)) }
  }

  nearest
}

// Corners and sides are counted clockwise, and the count may go round more than once.
pub fn corner_point(index: Int) -> Point {
  corner = Corner.all[index % 4]
  Point(F64(corner.dx), F64(corner.dy)).times(stamp_size)
}

fn side_at(index: Int) -> Side { Side.all[index % 4] }

fn inward(from: Point, side: Side, length: F64) -> Point {
  from.plus(Point(F64(side.dx), F64(side.dy)).times(-length))
}

fn gate(side: Side) -> Point { inward(middle, side, -stamp_size / 2.0) }

// There's a region for each run of neighboring corners that have this terrain.
fn regions(stamp: Stamp, terrain: Terrain, edit rng: Rng) -> List<Region> {
  if stamp.corners.all(it => it == terrain) {
    return [Region { terrain, outline: List.filled_by(4, i => corner_point(i)), border: [] }]
  }

  var found = List<Region>()
  for first in 0..4 {
    if stamp.corners[first] != terrain or stamp.corners[(first + 3) % 4] == terrain { continue }
    var last: Int = first
    while stamp.corners[(last + 1) % 4] == terrain { last += 1 }
    found.push(region(terrain, first, last, edit rng))
  }

  found
}

fn region(terrain: Terrain, first: Int, last: Int, edit rng: Rng) -> Region {
  reach = if terrain == :lake { 0.53 } else { 0.46 }
  from = corner_point(last).toward(corner_point(last + 1), reach)
  to = corner_point(first).toward(corner_point(first + 3), reach)
  arc = curve(from, inward(from, side_at(last), 32.0), inward(to, side_at(first + 3), 32.0), to)
  border = meander(arc, 3.5, edit rng)
  Region {
    terrain,
    outline: List.filled_by(last - first + 1, i => corner_point(first + i)) + border,
    border,
  }
}

fn tracks(stamp: Stamp, way: Way, edit rng: Rng) -> List<Track> {
  exits = stamp.exits(way)
  first = exits.first() else return []
  var found = exits[1..].map(side => Track { way, line: between(first, side) })
  if found.is_empty() { found.push(last_stretch(stamp, way, first)) }
  if way == :river and stamp.landmark != :bridge {
    for edit track in found { track.line = meander(track.line, 4.5, edit rng) }
  }

  found
}

fn between(from: Side, to: Side) -> List<Point> {
  curve(gate(from), inward(gate(from), from, 27.0), inward(gate(to), to, 27.0), gate(to))
}

// A way with one exit stops on this stamp, and a river does that in a lake if it can reach one.
fn last_stretch(stamp: Stamp, way: Way, side: Side) -> Track {
  start = gate(side)
  is_alone = stamp.exits(:blank).size == 3
  if way == :river and is_alone and stamp.corners.find(:lake) is some(corner) {
    mouth = middle.toward(corner_point(corner), 0.5)
    return Track { way, line: curve(start, inward(start, side, 30.0), middle, mouth) }
  }

  end = inward(start, side, if is_alone and not stamp.corners.has(:lake) { 50.0 } else { 26.0 })
  Track {
    way,
    line: curve(start, start.toward(end, 0.33), start.toward(end, 0.67), end),
    is_dead_end: true,
  }
}

// Points along a cubic Bézier curve.
fn curve(from: Point, leaving: Point, arriving: Point, to: Point) -> List<Point> {
  List.filled_by(curve_steps + 1, step => {
    t = F64(step) / F64(curve_steps)
    (a, b, c) = (from.toward(leaving, t), leaving.toward(arriving, t), arriving.toward(to, t))
    a.toward(b, t).toward(b.toward(c, t), t)
  })
}

// Sways a line from side to side, and leaves its ends as they are.
fn meander(line: [Point], width: F64, edit rng: Rng) -> List<Point> {
  (from, to) = (line[0], line[line.size - 1])
  across = Point(from.y - to.y, to.x - from.x).times(width / 70.0)
  phase = rng.float() * tau
  List.filled_by(line.size, step => {
    angle = pi * F64(step) / F64(line.size - 1)
    line[step].plus(across.times(angle.sin() * angle.sin() * (3.0 * angle + phase).sin()))
  })
}
