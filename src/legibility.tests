// What a reader needs of any sheet, whatever its puzzle. It calls nothing of the program's.
import ./model { Spot }
import ./printout { Printout, Tile, whole }
import ./svg { Mark, Point }

// A printer may lose the very edge.
const smallest_margin = 20.0
const smallest_font = 12

pub fn expect_legible(sheet: Printout) {
  expect_on_the_page(sheet)
  expect_true_hexagons(sheet.tiles)
  expect_no_blank_hole(sheet.tiles)
  expect_nothing_overlaps(sheet)
  expect_clear_in_gray(sheet)
}

fn expect_on_the_page(sheet: Printout) {
  (width, height) = (sheet.image.width, sheet.image.height)
  expect sheet.paper.bounds() == svg.Bounds { left: 0.0, top: 0.0, right: width, bottom: height }
  for mark in sheet.image.marks[1..] {
    bounds = mark.bounds()
    expect smallest_margin <= bounds.left and bounds.right <= width - smallest_margin
    expect smallest_margin <= bounds.top and bounds.bottom <= height - smallest_margin
    if mark.tag == "text" {
      expect (mark.get("font-size").to_int() else 0) >= smallest_font
    }
  }
}

// They're regular and of one size, none covers another, and each holds its contents.
fn expect_true_hexagons(tiles: [Tile]) {
  radius = tiles[0].radius()
  for at, tile in tiles {
    corners = tile.shape.points
    expect corners.size == 6
    for side, corner in corners {
      expect (corner.distance(tile.center) - radius).abs() < 0.1
      expect (corner.distance(corners[(side + 1) % 6]) - radius).abs() < 0.1
    }

    expect tiles[..at].all(other => other.center.distance(tile.center) > 1.73 * radius)
    for mark in tile.contents {
      expect mark.points.all(point => holds(tile, point))
      if mark.tag == "text" {
        expect tile.contents.count(other => other.points.any(point => mark.bounds().has(point)))
          == 0
      }
    }
  }
}

fn holds(tile: Tile, point: Point) -> Bool {
  corners = tile.shape.points
  turns = List.filled_by(6, side => corners[side].turn(corners[(side + 1) % 6], point))
  turns.all(turn => turn > 0.0) or turns.all(turn => turn < 0.0)
}

// By Euler's formula, one piece has corners - edges + hexagons = 1, less one for each hole.
fn expect_no_blank_hole(tiles: [Tile]) {
  var corners = Set<Spot>(), edges = Set<(Spot, Spot)>()
  for tile in tiles {
    spots = tile.shape.points.map(corner => (whole(corner.x), whole(corner.y)))
    corners.extend(spots)
    for side, from in spots {
      to = spots[(side + 1) % 6]
      edges.add(if from < to { (from, to) } else { (to, from) })
    }
  }

  expect corners.size - edges.size + tiles.size == 1
}

// The heading is above the comb, which is centered, and the clues read down their columns below it.
fn expect_nothing_overlaps(sheet: Printout) {
  comb = svg.bounds_of(sheet.tiles.flat_map(tile => tile.shape.points))
  expect (comb.left + comb.right - sheet.image.width).abs() <= 1.0

  all_bounds = sheet.outside.map(mark => mark.bounds())
  for at, mark in sheet.outside {
    bounds = all_bounds[at]
    if mark.get("class").starts_with("clue") {
      expect bounds.top > comb.bottom
    } else {
      expect bounds.bottom < comb.top
    }

    if not mark.text.is_empty() {
      expect all_bounds.count(other => other.overlaps(bounds)) == 1
    }
  }

  numbers = sheet.clues().map(clue => clue.number.bounds())
  expect numbers.map(bounds => (bounds.right.round(), bounds.top)).is_sorted()
}

// A newsletter is often printed in gray, so only brightness counts. The cells to write in are
// nearly white and have borders, the numbers are on a darker color, and what takes no letter is
// darker still.
fn expect_clear_in_gray(sheet: Printout) {
  paper = brightness(sheet.paper.get("fill"))
  expect paper == 100
  for mark in sheet.outside {
    if mark.tag == "text" { expect_stands_out(mark, paper) }
  }

  numbers = sheet.numbered()
  for tile in sheet.tiles {
    fill = brightness(tile.shape.get("fill"))
    if tile.has_number() {
      expect 70 <= fill <= 85
      for mark in tile.contents { expect_stands_out(mark, fill) }
    } else if numbers.any(number => number.touches(tile)) {
      expect fill >= 90 and brightness(tile.shape.get("stroke")) <= 60
      expect tile.shape.get("stroke-width").to_float() is some(width) and 1.0 <= width <= 6.0
      expect tile.contents.all(mark => mark.tag == "text")
      for mark in tile.contents { expect_stands_out(mark, fill) }
    } else {
      expect fill <= 65 and tile.text().is_empty()
    }
  }
}

fn expect_stands_out(mark: Mark, background: Int) {
  color = if mark.get("fill") == "none" { mark.get("stroke") } else { mark.get("fill") }
  expect background - brightness(color) >= 50
}

// From 0 for black to 100 for white, of a color such as #fff or #f8c238.
fn brightness(color: Str) -> Int {
  digits = color.strip_prefix("#") else panic("a color is in hexadecimal")
  size = digits.size / 3
  [red, green, blue] = digits.bytes.chunks(size).filter_map(part => part.parse_digits(16))[..]
    else panic("a color has three parts")
  (30 * Int(red) + 59 * Int(green) + 11 * Int(blue)) / (16.pow(size) - 1)
}
