// Reads the saved pictures as a solver would, by where things are on the page. It calls nothing of
// the program's.
import math { tau }
import ./model { Circle, Spot }

data Picture {
  hexagons: List<Spot> = [],
  letters: Map<Spot, Char> = Map(),
  numbers: List<Spot> = [],
  clues: List<Text> = [],
  arrows: List<Arrow> = [],
}

data Arrow { at: Spot, degrees: Int, turn: Int }

fn between(text: Str, before: Str, after: Str) -> Text {
  rest = text.cut_text(before).1 else panic("the picture has what's looked for")
  rest.cut_text(after).0
}

fn number(text: Str) -> Int { text.to_int() else panic("the picture's numbers are whole") }

fn pair(text: Str, separator: Str) -> Spot {
  parts = text.split_text(separator).list()
  (number(parts[0]), number(parts[1]))
}

fn distance(a: Spot, b: Spot) -> Int { ((a.0 - b.0).pow(2) + (a.1 - b.1).pow(2)).isqrt() }

// A hexagon's text comes after it in the file, and has to lie inside it.
fn hexagon_under(picture: Picture, tag: Str) -> Spot {
  center = picture.hexagons[picture.hexagons.size - 1]
  expect distance(center, (number(between(tag, " x='", "'")), number(between(tag, " y='", "'"))))
    < 15
  center
}

fn read_picture(svg: Str) -> Picture {
  var picture = Picture {}
  for tag in svg.split('<') {
    content = tag.cut('>').1 else ""
    if tag.starts_with("polygon") {
      corners = between(tag, "points='", "'").split(' ').map(corner => pair(corner, ","))
      picture.hexagons.push((corners.sum(c => c.0) / 6, corners.sum(c => c.1) / 6))
    } else if tag.contains("class='letter'") {
      picture.letters[hexagon_under(picture, tag)] = content.char_list()[0]
    } else if tag.contains("class='number'") {
      picture.numbers.push(hexagon_under(picture, tag))
      expect number(content) == picture.numbers.size
    } else if tag.contains("class='clue-number'") {
      picture.clues.push("")
      expect number(content) == picture.clues.size
    } else if tag.contains("class='clue'") {
      edit clue = picture.clues[picture.clues.size - 1]
      clue = "{clue} {content.replace("&#39;", "'")}".trim()
    } else if tag.contains("class='arrow'") {
      picture.arrows.push(Arrow {
        at: pair(between(tag, "translate(", ")"), " "),
        degrees: number(between(tag, "rotate(", ")")),
        turn: number(between(tag, "scale(1 ", ")")),
      })
    }
  }

  picture
}

// The hexagons that touch this one, clockwise from the right.
fn around(picture: Picture, center: Spot) -> List<Spot> {
  picture.hexagons
    .filter(spot => 0 < distance(spot, center) < 60)
    .sorted_by(spot => (F64(spot.1 - center.1).atan2(F64(spot.0 - center.0)) + tau + 0.1) % tau)
}

// Answers the clues from the editor's list, solves the puzzle, and compares that with the key.
// Returns the answers.
pub fn solve(list: Str, puzzle_svg: Str, key_svg: Str) -> List<Text> {
  (puzzle, key) = (read_picture(puzzle_svg), read_picture(key_svg))
  expect puzzle.hexagons == key.hexagons and puzzle.numbers == key.numbers
  expect puzzle.arrows.is_empty() and puzzle.clues.size == puzzle.numbers.size

  var circles = List<Circle>(), answers = List<Text>()
  for at, clue in puzzle.clues {
    line = list.lines().first_where(line => line.slice(6, line.size)?.trim() == clue)
      else panic("the clue is the editor's")
    answer = line[..6].upper_ascii()
    expect not answers.has(answer) and not puzzle_svg.contains(answer)
    expect key.clues[at] == "{answer} – {clue}"

    cells = around(puzzle, puzzle.numbers[at])
    arrow = key.arrows[at]
    expect cells.size == 6 and arrow.at == puzzle.numbers[at]
    for step, letter in answer.char_list() {
      expect key.letters[cells[(arrow.degrees / 60 + arrow.turn * step).floor_mod(6)]] == letter
    }

    circles.push(Circle { word: answer.char_list(), cells })
    answers.push(answer)
  }

  model.expect_fair(circles, puzzle.letters, key.letters)
  answers
}
