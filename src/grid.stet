// The geometry of a comb. The plane is tiled with hexagons that stand on a point. Every second
// hexagon of every second row is a site for a number, and all the others are cells for letters. So
// each cell lies between two sites, and neighboring answers share exactly one letter.
import ./six

// The sides of a hexagon, counted clockwise from the right.
pub type Side = Int where 0 <= it < 6

// Any hexagon. x counts half widths to the right, and y counts rows downward.
pub data Hexagon { x: Int, y: Int }

// A place for a number. Each row of sites begins half a step to the right of the one above.
pub data Site { column: i32, row: i32 }

table step_across(side: Side) -> Int {
  0      => 2
  1 or 5 => 1
  2 or 4 => -1
  3      => -2
}

table step_down(side: Side) -> Int {
  0 or 3 => 0
  1 or 2 => 1
  4 or 5 => -1
}

pub fn Hexagon.neighbors(self) -> [Hexagon; 6] {
  six.of(side => Hexagon { x: @x + step_across(side), y: @y + step_down(side) })
}

pub fn Site.center(self) -> Hexagon {
  Hexagon { x: 4 * Int(@column) + 2 * Int(@row), y: 2 * Int(@row) }
}

pub fn Site.cell(self, side: Side) -> Hexagon {
  // A letter never lands on a number.
  claim every other: Site { result != other.center() }

  center = @center()
  Hexagon { x: center.x + step_across(side), y: center.y + step_down(side) }
}

pub fn Site.cells(self) -> [Hexagon; 6] { six.of(side => @cell(side)) }

// The site that shares the cell on this side.
pub fn Site.neighbor(self, side: Side) -> Site {
  down = step_down(side)
  Site { column: i32(@column + (step_across(side) - down) / 2), row: i32(@row + down) }
}

pub fn Site.neighbors(self) -> [Site; 6] { six.of(side => @neighbor(side)) }

// The same cell, as the neighbor on that side sees it.
pub fn opposite(side: Side) -> Side { (side + 3) % 6 }
