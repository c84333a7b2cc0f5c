// Sorts a sheet's marks into hexagons and clues, by where they land on the page. It calls nothing
// of the program's.
import math { tau }
import ./model { Spot }
import ./svg { Image, Mark, Point }

// One hexagon. `spot` is measured from the first, since the key's comb may sit higher on its page
// than the puzzle's. `contents` has the marks that are painted on top of it.
pub data Tile { shape: Mark, center: Point, spot: Spot, contents: List<Mark> = [] }

pub data Clue { number: Mark, lines: List<Mark> = [] }

pub fn Clue.text(self) -> Text { @lines.map(line => line.text).join(" ") }

// `outside` has every mark that's in no hexagon, apart from the paper.
pub data Printout { image: Image, paper: Mark, tiles: List<Tile>, outside: List<Mark> }

pub fn read(file: Str) -> Printout {
  image = svg.read(file)
  var tiles = List<Tile>(), outside = List<Mark>()
  for mark in image.marks[1..] {
    center = mark.center()
    if mark.tag == "polygon" {
      first = tiles.first()?.center else center
      spot = (whole(center.x - first.x), whole(center.y - first.y))
      tiles.push(Tile { shape: mark, center, spot })
    } else if tiles.find_last_where(tile => tile.center.distance(center) < tile.radius())
        is some(at) {
      tiles[at].contents.push(mark)
    } else {
      outside.push(mark)
    }
  }

  Printout { image, paper: image.marks[0], tiles, outside }
}

// From the center to a corner.
pub fn Tile.radius(self) -> F64 { @center.distance(@shape.points[0]) }

pub fn whole(value: F64) -> Int { value.round().to_int() else panic("a position is finite") }

pub fn Tile.text(self) -> Text { @contents.map(mark => mark.text).join("") }

pub fn Tile.has_number(self) -> Bool { @text().to_int() is not none }

// Whether they have an edge in common.
pub fn Tile.touches(self, other: Tile) -> Bool {
  @center.distance(other.center) < 2.0 * @radius()
    and @shape.points.count(corner => other.shape.points.has(corner)) == 2
}

// In the order of their numbers, which have to run from 1 in reading order.
pub fn Printout.numbered(self) -> List<Tile> {
  tiles = @tiles.filter(tile => tile.has_number()).sorted_by(tile => (tile.center.y, tile.center.x))
  for at, tile in tiles { expect tile.text() == "{at + 1}" }
  tiles
}

// The hexagons that touch this one, clockwise from the right.
pub fn Printout.around(self, middle: Tile) -> List<Tile> {
  @tiles.filter(tile => tile.touches(middle)).sorted_by(tile => {
    ((tile.center.y - middle.center.y).atan2(tile.center.x - middle.center.x) + tau + 0.1) % tau
  })
}

pub fn Printout.letters(self) -> Map<Spot, Char> {
  var letters = Map<Spot, Char>()
  for tile in @tiles {
    if tile.text().is_empty() or tile.has_number() { continue }
    expect tile.text().char_count() == 1 and tile.contents.size == 1
    expect tile.contents[0].center().distance(tile.center) < 5.0
    letters[tile.spot] = tile.text().char_list()[0]
  }

  letters
}

// The lines in italics, from the top down.
pub fn Printout.notes(self) -> List<Text> {
  @outside
    .filter(mark => mark.get("font-style") == "italic")
    .sorted_by(mark => mark.center().y)
    .map(mark => mark.text)
}

// A clue begins just to the right of its number, and each further line is just below the last.
pub fn Printout.clues(self) -> List<Clue> {
  var clues = List<Clue>()
  for mark in @outside {
    if mark.get("class") == "clue-number" {
      clues.push(Clue { number: mark })
      expect mark.text == "{clues.size}"
    } else if mark.get("class") == "clue" {
      edit clue = clues[clues.size - 1]
      line = mark.bounds()
      if clue.lines.last()?.bounds() is some(above) {
        expect line.left == above.left and 0.0 < line.top - above.bottom < 15.0
      } else {
        number = clue.number.bounds()
        expect line.top == number.top and 0.0 < line.left - number.right < 15.0
      }

      clue.lines.push(mark)
    }
  }

  clues
}
