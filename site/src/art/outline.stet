// The outlines of a sheet of stamps: its perforations, its paper margin and its coast.
import random
import ../rules/grid { Crossing, Side, Spot }
import ./point { Point, path_through, stamp_size, top_left }

const margin = 7
const hole_radius = 2.6
const holes_per_side = 10

pub const perforated_square = perforate()

fn perforate() -> Text {
  origin = Spot { x: 0, y: 0 }
  hole = hole_radius / stamp_size
  var path = "M0 {hole_radius}"
  for side in Side.all {
    (from, to) = ends(origin, side)
    for i in 0..holes_per_side {
      tooth_start = from.toward(to, F64(i) / F64(holes_per_side) + hole)
      tooth_end = from.toward(to, F64(i + 1) / F64(holes_per_side) - hole)
      path.add("A{hole_radius} {hole_radius} 0 0 0 {tooth_start.svg()}L{tooth_end.svg()}")
    }
  }

  path + "Z"
}

fn ends(spot: Spot, side: Side) -> (Point, Point) {
  (Point.of(spot.crossing(side.start())), Point.of(spot.crossing(side.end())))
}

// The picture runs right across the perforations, so bare paper shows only where a stamp has no
// neighbor. The path is measured from the stamp's own corner.
pub fn paper_margin(spot: Spot, sheet: [Spot]) -> Text {
  bands = [(0, margin), (0, 100), (100 - margin, 100)]
  var path = ""
  for row, (top, bottom) in bands {
    for column, (left, right) in bands {
      if Spot.at(spot.x + column - 1, spot.y + row - 1) is some(next) and sheet.has(next) {
        continue
      }

      path.add("M{left} {top}H{right}V{bottom}H{left}Z")
    }
  }

  path
}

pub fn squares(spots: [Spot]) -> Text {
  spots.map(spot => "M{top_left(spot).svg()}h100v100h-100Z").join("")
}

fn open_sides(spots: [Spot]) -> List<(Spot, Side)> {
  spots.flat_map(spot => {
    Side.all
      .filter(side => not (spot.beyond(side) is some(next) and spots.has(next)))
      .map(side => (spot, side))
  })
}

pub fn boundary(spots: [Spot]) -> Text {
  open_sides(spots)
    .map(((spot, side)) => {
      (from, to) = ends(spot, side)
      path_through([from, to])
    })
    .join("")
}

// The boundary again, with each stretch swollen into headlands that are the same at every drawing.
pub fn coastline(spots: [Spot]) -> Text {
  open_sides(spots).map(((spot, side)) => beach(spot, side)).join("")
}

fn beach(spot: Spot, side: Side) -> Text {
  var rng = random.stream(spot.x * 100 + spot.y, Int(side))
  (from, to) = ends(spot, side)
  seaward = Point(F64(side.dx), F64(side.dy))
  first = from.toward(to, 0.3).plus(seaward.times(34.0 * rng.float() - 10.0))
  second = from.toward(to, 0.7).plus(seaward.times(34.0 * rng.float() - 10.0))
  "M{from.svg()}C{first.svg()} {second.svg()} {to.svg()}"
}

// A line through the crossings that zigzags, as torn paper does.
pub fn ragged(trail: [Crossing]) -> Text {
  var points = List<Point>()
  for i in 1..trail.size {
    for tooth in 0..=holes_per_side {
      jog = if tooth % 2 == 0 { 1.8 } else { -1.8 }
      along = Point.of(trail[i - 1]).toward(Point.of(trail[i]), F64(tooth) / F64(holes_per_side))
      points.push(along.plus(Point(jog, jog)))
    }
  }

  path_through(points)
}

expect open_sides([Spot { x: 1, y: 2 }, Spot { x: 2, y: 2 }]).size == 6
