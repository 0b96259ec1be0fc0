// The sea is a grid of spots, each of which can hold a stamp. Perforations run between the spots,
// and meet at crossings.
import json { Json }

pub const columns = 12
pub const rows = 9

pub type Column = Int where 0 <= it < columns
pub type Row = Int where 0 <= it < rows

pub data Spot is Json { x: Column, y: Row }

// A crossing has the coordinates of the spot to its southeast.
pub data Crossing { x: Int, y: Int }

pub fn Crossing.steps_to(self, other: Crossing) -> Int {
  (@x - other.x).abs() + (@y - other.y).abs()
}

// Sides and corners are both listed clockwise, and each side starts at the corner in the same
// place.
pub table Side | dx: Int | dy: Int {
  north        | 0       | -1
  east         | 1       | 0
  south        | 0       | 1
  west         | -1      | 0
}

pub table Corner | dx: Int | dy: Int {
  northwest      | 0       | 0
  northeast      | 1       | 0
  southeast      | 1       | 1
  southwest      | 0       | 1
}

pub fn Side.opposite(self) -> Side { Side.all[(Int(self) + 2) % 4] }
pub fn Side.start(self) -> Corner { Corner.all[Int(self)] }
pub fn Side.end(self) -> Corner { Corner.all[(Int(self) + 1) % 4] }

// Returns none beyond the edge of the sea.
pub fn Spot.at(x: Int, y: Int) -> Spot? { Spot { x: try Column.of(x), y: try Row.of(y) } }

pub fn Spot.beyond(self, side: Side) -> Spot? { Spot.at(@x + side.dx, @y + side.dy) }

pub fn Spot.crossing(self, corner: Corner) -> Crossing {
  claim result.x == if corner is :northeast | :southeast { @x + 1 } else { @x }
  claim result.y == if corner is :southwest | :southeast { @y + 1 } else { @y }

  Crossing { x: @x + corner.dx, y: @y + corner.dy }
}

// Whether two spots share an edge. A shared corner isn't enough.
pub fn Spot.touches(self, other: Spot) -> Bool {
  claim result
    == ((@x == other.x and (@y == other.y + 1 or other.y == @y + 1))
      or (@y == other.y and (@x == other.x + 1 or other.x == @x + 1)))

  (@x - other.x).abs() + (@y - other.y).abs() == 1
}

pub const all_spots: List<Spot> =
  List.filled_by(columns * rows, i => Spot { x: i % columns, y: i / columns })

expect Spot { x: 3, y: 0 }.beyond(:north) is none
expect Spot { x: 3, y: 0 }.beyond(:west) == Spot.at(2, 0)
expect Side.west.start() == :southwest and Side.west.end() == :northwest
