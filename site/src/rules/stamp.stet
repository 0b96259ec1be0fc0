// What a stamp shows, and when two stamps make one continuous picture.
import json { Json }
import ./grid { Corner, Side, Spot }

pub type Terrain = meadow | forest | lake | town
pub type Way = blank | river | railway

pub table Landmark | plural: Str {
  station          | "stations"
  bridge           | "bridges"
  watermill        | "watermills"
  sailboat         | "sailboats"
  stag             | "stags"
  church           | "churches"
  castle           | "castles"
  windmill         | "windmills"
}

pub Terrain is Json
pub Way is Json
pub Landmark is Json

// In cents.
pub type FaceValue = Int where 1 <= it <= 9

// Each corner has a terrain, and a way may leave by the middle of each side.
pub data Stamp is Json {
  key serial: Int,
  value: FaceValue,
  corners: [Terrain; 4],
  sides: [Way; 4],
  landmark: Landmark? = none,
}

pub data Placed is Json { spot: Spot, stamp: Stamp }

// Nothing but meadow, with no river, railway or landmark.
pub fn Stamp.meadow(serial: Int, value: FaceValue = 1) -> Stamp {
  Stamp { serial, value, corners: [:meadow; 4], sides: [:blank; 4] }
}

pub fn Stamp.terrain(self, corner: Corner) -> Terrain { @corners[Int(corner)] }
pub fn Stamp.way(self, side: Side) -> Way { @sides[Int(side)] }
pub fn Stamp.exits(self, way: Way) -> List<Side> { Side.all.filter(side => @way(side) == way) }

// Turns the stamp clockwise.
pub fn Stamp.turned(self, quarters: Int) -> Stamp {
  claim (result.serial, result.value, result.landmark) == (@serial, @value, @landmark)
  claim every i in 0..4 {
    result.corners[(i + quarters).floor_mod(4)] == @corners[i]
      and result.sides[(i + quarters).floor_mod(4)] == @sides[i]
  }

  Stamp { ..self, corners: rotated(@corners, quarters), sides: rotated(@sides, quarters) }
}

fn rotated<T: Copy>(ring: [T; 4], quarters: Int) -> [T; 4] {
  [a, b, c, d] = ring
  match quarters.floor_mod(4) {
    0 => [a, b, c, d]
    1 => [d, a, b, c]
    2 => [c, d, a, b]
    else => [b, c, d, a]
  }
}

// Two stamps agree if they don't overlap, and show the same thing wherever they meet.
pub fn agree(a: Placed, b: Placed) -> Bool {
  claim result == (a.spot != b.spot and terrain_continues(a, b) and ways_continue(a, b))

  match (b.spot.x - a.spot.x, b.spot.y - a.spot.y) {
    (0, 0) => false
    (1, 0) => joins_across(a.stamp, b.stamp)
    (-1, 0) => joins_across(b.stamp, a.stamp)
    (0, 1) => joins_down(a.stamp, b.stamp)
    (0, -1) => joins_down(b.stamp, a.stamp)
    (1, 1) => a.stamp.terrain(:southeast) == b.stamp.terrain(:northwest)
    (-1, -1) => a.stamp.terrain(:northwest) == b.stamp.terrain(:southeast)
    (1, -1) => a.stamp.terrain(:northeast) == b.stamp.terrain(:southwest)
    (-1, 1) => a.stamp.terrain(:southwest) == b.stamp.terrain(:northeast)
    else => true
  }
}

fn joins_across(left: Stamp, right: Stamp) -> Bool {
  left.way(:east) == right.way(:west)
    and left.terrain(:northeast) == right.terrain(:northwest)
    and left.terrain(:southeast) == right.terrain(:southwest)
}

fn joins_down(upper: Stamp, lower: Stamp) -> Bool {
  upper.way(:south) == lower.way(:north)
    and upper.terrain(:southwest) == lower.terrain(:northwest)
    and upper.terrain(:southeast) == lower.terrain(:northeast)
}

spec fn terrain_continues(a: Placed, b: Placed) -> Bool {
  every mine: Corner {
    every theirs: Corner {
      if a.spot.x + mine.dx == b.spot.x + theirs.dx and a.spot.y + mine.dy == b.spot.y + theirs.dy {
        a.stamp.terrain(mine) == b.stamp.terrain(theirs)
      }
    }
  }
}

spec fn ways_continue(a: Placed, b: Placed) -> Bool {
  every side: Side {
    if a.spot.x + side.dx == b.spot.x and a.spot.y + side.dy == b.spot.y {
      a.stamp.way(side) == b.stamp.way(side.opposite())
    }
  }
}
