// The geometry of a comb. The plane is tiled with hexagons that stand on a point. Every second
// hexagon of every second row is a site for a number, and all the others are cells for letters. So
// each cell lies between two sites, and neighboring answers share exactly one letter.
import ./six

// The sides of a hexagon, counted clockwise from the right.
pub type Side = Int where 0 <= it < 6

// Any hexagon. x counts half widths to the right, and y counts rows downward.
pub data Hexagon { x: Int, y: Int }

// A place for a number. Each row of sites begins half a step to the right of the one above.
pub data Site { column: i32, row: i32 }

// The claims below check the tables against plain geometry. Distances are in half widths, and the
// rows of a tiling are √3 of those apart.
spec fn is_in_tiling(at: Hexagon) -> Bool { (at.x + at.y) % 2 == 0 }

// Two hexagons share an edge when their centers are one width apart.
spec fn touch(a: Hexagon, b: Hexagon) -> Bool {
  (b.x - a.x) * (b.x - a.x) + 3 * (b.y - a.y) * (b.y - a.y) == 4
}

// Whether it's a clockwise turn about `center` from a to b, on a page whose y runs downward.
spec fn turns_clockwise(center: Hexagon, a: Hexagon, b: Hexagon) -> Bool {
  (a.x - center.x) * (b.y - center.y) > (a.y - center.y) * (b.x - center.x)
}

table step_across(side: Side) -> Int {
  0      => 2
  1 or 5 => 1
  2 or 4 => -1
  3      => -2
}

table step_down(side: Side) -> Int {
  0 or 3 => 0
  1 or 2 => 1
  4 or 5 => -1
}

pub fn Hexagon.neighbors(self) -> [Hexagon; 6] {
  six.of(side => Hexagon { x: @x + step_across(side), y: @y + step_down(side) })
}

pub fn Site.center(self) -> Hexagon {
  claim is_in_tiling(result)

  Hexagon { x: 4 * Int(@column) + 2 * Int(@row), y: 2 * Int(@row) }
}

pub fn Site.cell(self, side: Side) -> Hexagon {
  // A letter never lands on a number.
  claim every other: Site { result != other.center() }

  center = @center()
  Hexagon { x: center.x + step_across(side), y: center.y + step_down(side) }
}

pub fn Site.cells(self) -> [Hexagon; 6] {
  claim every side in 0..6 { result[side] == @cell(side) }

  six.of(side => @cell(side))
}

// A number's cells are the hexagons that touch it, all of them and no others.
pub proof fn cells_surround_their_number(site: Site, other: Hexagon) {
  require is_in_tiling(other)
  claim touch(site.center(), other) == any side in 0..6 { site.cell(side) == other }
}

// Side 0 is to the right of the number, and each side is the next cell clockwise.
pub proof fn cells_go_clockwise(site: Site, side: Side) {
  claim site.cell(0).y == site.center().y and site.cell(0).x > site.center().x
  claim is_in_tiling(site.cell(side))
  claim touch(site.cell(side), site.cell((side + 1) % 6))
  claim turns_clockwise(site.center(), site.cell(side), site.cell((side + 1) % 6))
  claim every other in 0..side { site.cell(other) != site.cell(side) }
}

// Two numbers never land on one hexagon, and their answers share at most one cell.
pub proof fn sites_stay_apart(a: Site, b: Site) {
  require a != b
  claim a.center() != b.center()
  claim every first in 0..6 {
    every second in 0..first {
      not (b.cells().has(a.cell(first)) and b.cells().has(a.cell(second)))
    }
  }
}

// The site that shares the cell on this side.
pub fn Site.neighbor(self, side: Side) -> Site {
  claim result != self and result.cell(opposite(side)) == @cell(side)
  claim every other: Site {
    if other.cells().has(@cell(side)) { other == self or other == result }
  }

  down = step_down(side)
  Site { column: i32(@column + (step_across(side) - down) / 2), row: i32(@row + down) }
}

pub fn Site.neighbors(self) -> [Site; 6] { six.of(side => @neighbor(side)) }

// The same cell, as the neighbor on that side sees it.
pub fn opposite(side: Side) -> Side { (side + 3) % 6 }
