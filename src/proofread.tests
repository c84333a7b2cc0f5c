// Solves the saved pictures as a reader would, by where things are on the page. It calls nothing of
// the program's.
import unicode
import ./legibility { expect_legible }
import ./model { Circle }
import ./printout { Printout, Tile }

// Puts a number's cells in the order that its arrow says to read them: from the one beside the dot,
// and onward as the arrow points.
fn follow_arrow(number: Tile, cells: [Tile]) -> List<Tile> {
  [dot, shaft, head] = number.contents.filter(mark => mark.tag != "text")[..]
    else panic("an arrow has a dot, a shaft and a head")
  expect dot.tag == "circle" and dot.get("fill") != "none" and head.get("fill") != "none"

  // The dot is well off the center, and squarely faces one cell.
  start = cells.find_min_by(cell => cell.center.distance(dot.center())) else panic("it has cells")
  reach = number.center.distance(dot.center())
  expect reach > number.radius() / 2.0
  expect reach + dot.center().distance(cells[start].center)
    < number.center.distance(cells[start].center) + 0.1

  // The shaft runs from the dot, around the number, to the head.
  [from, middle, to] = shaft.points[..] else panic("the shaft is one arc")
  expect shaft.get("fill") == "none" and shaft.get("stroke") == dot.get("fill")
  expect from.distance(dot.center()) < 1.0 and to.distance(head.center()) < 4.0
  expect (number.center.distance(middle) - reach).abs() < 1.0

  // The head points onward, with its tip on the shaft's circle and its other corners astride it.
  tip = head.points.min_by(corner => (number.center.distance(corner) - reach).abs())
    else panic("the head has corners")
  direction = number.center.turn(from, middle)
  expect head.points.size == 3 and number.center.turn(to, tip) * direction > 0.0

  step = if direction > 0.0 { 1 } else { 5 }
  List.filled_by(6, at => cells[(start + step * at) % 6])
}

// The lines that tell the reader what to do have to be true of this puzzle.
fn expect_true_notes(puzzle: Printout, key: Printout, has_arrows: Bool) {
  given = puzzle.letters().size
  var expected: List<Text> = [
    "Write each six-letter answer in the six cells around its number.",
    "It may begin in any of them, and run clockwise or counterclockwise.",
    match given {
      0 => "You need no starter letters: the answers fit in just one way."
      1 => "One letter is given, and with it the answers fit in just one way."
      else => "With the {given} letters given, the answers fit in just one way."
    },
  ]

  if has_arrows {
    expected.insert(
      2,
      "An answer with an arrow begins in the cell beside its dot, and follows the arrow.",
    )
  }

  solution = unicode.nfd(key.tiles.map(tile => tile.text()).join(""))
  if solution.chars.any(c => unicode.category(c) is :nonspacing_mark) {
    expected.insert(
      expected.size - 1,
      "Keep the accents: a letter with an accent is a different letter.",
    )
  }

  expect puzzle.notes() == expected
  expect key.notes()
    == ["Solution", "Each answer begins in the cell beside its dot, and follows the arrow."]
}

// Answers the clues from the editor's list, solves the puzzle, and compares that with the key.
// Just the numbers in `arrows` have to have an arrow on the puzzle. Returns the answers.
pub fn solve(list: Str, puzzle_svg: Str, key_svg: Str, arrows: [Int] = []) -> List<Text> {
  (puzzle, key) = (printout.read(puzzle_svg), printout.read(key_svg))
  expect_legible(puzzle)
  expect_legible(key)
  expect_true_notes(puzzle, key, has_arrows: not arrows.is_empty())
  expect puzzle.tiles.map(tile => tile.spot) == key.tiles.map(tile => tile.spot)
  (numbers, key_numbers) = (puzzle.numbered(), key.numbered())
  (clues, key_clues) = (puzzle.clues(), key.clues())
  expect clues.size == numbers.size and key_clues.size == numbers.size

  var circles = List<Circle>(), answers = List<Text>()
  for at, clue in clues {
    line = list.lines().first_where(line => line.cut(' ').1?.trim() == clue.text())
      else panic("the clue is the editor's")
    answer = unicode.nfc(unicode.upper(line.cut(' ').0))
    expect not answers.has(answer) and not puzzle_svg.contains(answer)
    expect key_clues[at].text() == "{answer} – {clue.text()}"

    cells = key.around(key_numbers[at])
    expect cells.size == 6
    path = follow_arrow(key_numbers[at], cells)
    expect path.map(cell => cell.text()).join("") == answer

    spots = puzzle.around(numbers[at]).map(cell => cell.spot)
    expect spots == cells.map(cell => cell.spot)
    var circle = Circle { word: answer.char_list(), cells: spots }
    if arrows.has(at + 1) {
      circle.arrow = follow_arrow(numbers[at], puzzle.around(numbers[at])).map(cell => cell.spot)
      expect circle.arrow == path.map(cell => cell.spot)
    } else {
      expect numbers[at].contents.size == 1
    }

    circles.push(circle)
    answers.push(answer)
  }

  starters = puzzle.letters()
  model.expect_fair(circles, starters, key.letters())

  // The key shows in bold which of its letters were given.
  for tile in key.tiles {
    if tile.has_number() { continue }
    expect tile.contents.any(mark => mark.get("font-weight") == "bold") == starters.has(tile.spot)
  }

  answers
}
