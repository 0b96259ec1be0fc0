// Reads a landscape that's drawn in the source, such as this pair of stamps:
//
//     F   . ~ .
//     # 2s# 5b#
//     T   . ~ .
//
// A corner is meadow (.), Forest, Lake or Town, and a side may have a river (~) or a railway (#).
// In the middle is the face value, and then a landmark's letter. A spot with no value is sea.
import ./grid { Corner, Side, Spot, all_spots }
import ./stamp { FaceValue, Landmark, Placed, Stamp, Terrain, Way }

table terrain_for(mark: u8) -> Terrain {
  'F'  => :forest
  'L'  => :lake
  'T'  => :town
  else => :meadow
}

table way_for(mark: u8) -> Way {
  '~'  => :river
  '#'  => :railway
  else => :blank
}

table landmark_for(mark: u8) -> Landmark? {
  's'  => :station
  'b'  => :bridge
  'm'  => :watermill
  'v'  => :sailboat
  'y'  => :stag
  't'  => :church
  'c'  => :castle
  'x'  => :windmill
  else => none
}

// The stamps are numbered from 0 in reading order, and the sketch begins at `left` and `top`.
pub fn sketch(drawing: Str, left: Int = 0, top: Int = 0) -> List<Placed> {
  lines = drawing.lines()
  var land = List<Placed>()
  for spot in all_spots {
    (column, row) = ((spot.x - left) * 4 + 2, (spot.y - top) * 2 + 1)
    found = stamp_around(lines, column, row, land.size) else continue
    land.push(Placed { spot, stamp: found })
  }

  land
}

fn stamp_around(lines: [Str], column: Int, row: Int, serial: Int) -> Stamp? {
  value = try FaceValue.of(try mark_at(lines, column, row).to_digit(10))
  var corners = [Terrain.meadow; 4], sides = [Way.blank; 4]
  for i, corner in Corner.all {
    corners[i] = terrain_for(mark_at(lines, column - 2 + corner.dx * 4, row - 1 + corner.dy * 2))
  }

  for i, side in Side.all {
    sides[i] = way_for(mark_at(lines, column + side.dx * 2, row + side.dy))
  }

  Stamp { serial, value, corners, sides, landmark: landmark_for(mark_at(lines, column + 1, row)) }
}

// Everything outside the drawing is blank.
fn mark_at(lines: [Str], column: Int, row: Int) -> u8 {
  line = lines.get(row) else return ' '
  line.bytes.get(column) else ' '
}
