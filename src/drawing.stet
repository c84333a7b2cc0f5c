// Draws a comb in SVG, in units of its own.
import markup

import ./comb { Answer, Comb }
import ./grid { Hexagon }
import ./puzzle { Puzzle }

pub type Sheet = puzzle | key

// `svg` covers the rectangle from (0, 0) to (width, height).
pub data Drawing { svg: Html, width: Int, height: Int }

// These keep every corner on whole numbers, and are within 0.1% of a regular hexagon.
const half_width = 26
const half_side = 15
const row_height = 3 * half_side
const border = 6

// The colors differ in brightness too, since a newsletter is often printed in gray.
pub const ink = "#3b2506"
const wax = "#b97a0c"
const sealed_wax = "#d4951e"
const honey = "#f8c238"
const pale_honey = "#fde9b0"

data Point { x: Int, y: Int }

// Whether an answer has this letter in this cell.
spec fn is_in_key(filled: Comb, cell: Hexagon, shown: Char) -> Bool {
  any at in 0..filled.answers.size {
    any side in 0..6 {
      filled.answers[at].site.cell(side) == cell and filled.key[at][side] == shown
    }
  }
}

fn letters_of(filled: Comb) -> Map<Hexagon, Char> {
  claim every cell, shown in result { is_in_key(filled, cell, shown) }
  claim every answer in filled.answers {
    every side in 0..6 { result.has(answer.site.cell(side)) }
  }

  var letters = Map<Hexagon, Char>()
  for at, answer in filled.answers {
    for side in 0..6 { letters[answer.site.cell(side)] = filled.key[at][side] }
  }

  letters
}

pub fn draw_comb(made: Puzzle, sheet: Sheet) -> Drawing {
  // Each letter that's drawn is the solution's, in its own cell.
  claim before letter(cell, shown, _) { is_in_key(made.comb, cell, shown) }

  // The puzzle has no letter but its starters.
  claim before letter(cell, _, _) { sheet is :key or made.starters.has(cell) }

  // The key has every answer's arrow, and the puzzle has just those that were chosen for it.
  claim before arrow(drawn) {
    any at in 0..made.comb.answers.size {
      drawn == made.comb.answers[at] and (sheet is :key or made.arrows.has(at + 1))
    }
  }

  claim every at in 0..made.comb.answers.size {
    if sheet is :key or made.arrows.has(at + 1) { arrow(made.comb.answers[at]) called }
  }

  // No starter is left out, and the key has a letter in every cell.
  claim every answer in made.comb.answers {
    every side in 0..6 {
      cell = answer.site.cell(side)
      if sheet is :key or made.starters.has(cell) { letter(at: cell) called }
    }
  }

  answers = made.comb.answers
  letters = letters_of(made.comb)

  // The cells are drawn in reading order, so that the file's order says nothing about the answers.
  cells = letters.keys().sorted_by(cell => (cell.y, cell.x))
  prove every answer in answers {
    every side in 0..6 { cells.has(answer.site.cell(side)) }
  }

  var parts = draw_cells(cells, letters, made.starters, sheet)

  taken = Set.of(cells + answers.map(answer => answer.site.center()))
  for gap in gaps(taken) {
    parts.push(if touching(gap, taken) >= 5 { bee_cell(gap) } else { hexagon(gap, sealed_wax) })
  }

  for at, answer in answers {
    parts.push(number_cell(answer.site.center(), at + 1))
    if sheet is :key or made.arrows.has(at + 1) { parts.push(arrow(answer)) }
  }

  (left, right) = extent(cells.map(cell => point_of(cell).x), half_width + border)
  (top, bottom) = extent(cells.map(cell => point_of(cell).y), 2 * half_side + border)
  svg: Html = """
    <g transform="translate({-left} {-top})" text-anchor="middle" stroke-linejoin="round">
    {parts}</g>
    """
  Drawing { svg, width: right - left, height: bottom - top }
}

fn draw_cells(
  cells: [Hexagon],
  letters: Map<Hexagon, Char>,
  starters: Set<Hexagon>,
  sheet: Sheet,
) -> List<Html> {
  claim every cell in cells {
    if sheet is :key or starters.has(cell) { letter(at: cell) called }
  }

  var parts = List<Html>()
  for cell in cells {
    is_starter = starters.has(cell)
    parts.push(hexagon(cell, if is_starter { pale_honey } else { "#fff" }))
    if is_starter or sheet is :key { parts.push(letter(cell, letters[cell], is_starter)) }
  }

  parts
}

fn extent(values: [Int], margin: Int) -> (Int, Int) {
  (some(low), some(high)) = (values.min(), values.max()) else panic("a comb has a cell")
  (low - margin, high + margin)
}

fn point_of(at: Hexagon) -> Point { Point { x: at.x * half_width, y: at.y * row_height } }

// The holes and narrow inlets of a comb. Left blank, they would look like cells to write in, so
// they're sealed with wax.
fn gaps(taken: Set<Hexagon>) -> List<Hexagon> {
  // Sealing a narrow mouth can turn a bay into a hole, so the holes come second.
  narrow = narrow_gaps(taken)
  narrow + holes(taken.union(Set.of(narrow)))
}

fn narrow_gaps(taken: Set<Hexagon>) -> List<Hexagon> {
  var drawn = taken, sealed = List<Hexagon>(), waiting = taken.keys()
  while waiting.pop() is some(at) {
    for neighbor in at.neighbors() {
      if touching(neighbor, drawn) >= 4 and drawn.add(neighbor) {
        sealed.push(neighbor)
        waiting.push(neighbor)
      }
    }
  }

  sealed
}

// The blank hexagons that are closed in by `drawn`, which has to be one piece. Those along its edge
// form one loop around the outside, and one in each hole.
fn holes(drawn: Set<Hexagon>) -> List<Hexagon> {
  var edge = Set<Hexagon>()
  for at in drawn {
    edge.extend(at.neighbors().filter(neighbor => not drawn.has(neighbor)))
  }

  top = edge.keys().min_by(at => at.y) else panic("a comb has a cell")
  outside = spread(Set.of([top]), at => edge.has(at))
  spread(edge.difference(outside), at => not drawn.has(at)).keys()
}

// These hexagons, and all that can be reached from them.
fn spread(take reached: Set<Hexagon>, can_enter: fn(Hexagon) -> Bool) -> Set<Hexagon> {
  var waiting = reached.keys()
  while waiting.pop() is some(at) {
    for neighbor in at.neighbors() {
      if can_enter(neighbor) and reached.add(neighbor) { waiting.push(neighbor) }
    }
  }

  reached
}

fn touching(at: Hexagon, others: Set<Hexagon>) -> Int {
  at.neighbors().count(neighbor => others.has(neighbor))
}

fn hexagon(at: Hexagon, color: Str) -> Html {
  Point { x, y } = point_of(at)
  (w, s) = (half_width, half_side)
  corners = "{x},{y - 2 * s} {x + w},{y - s} {x + w},{y + s} {x},{y + 2 * s} {x - w},{y + s} {x - w},{y - s}"
  "<polygon points='{corners}' fill='{color}' stroke='{wax}' stroke-width='3'/>\n"
}

fn letter(at: Hexagon, shown: Char, is_starter: Bool) -> Html {
  Point { x, y } = point_of(at)
  weight = if is_starter { "bold" } else { "normal" }
  text = "{shown}"
  "<text class='letter' x='{x}' y='{y + 10}' font-size='28' font-weight='{weight}'>{text}</text>\n"
}

fn number_cell(at: Hexagon, number: Int) -> Html {
  Point { x, y } = point_of(at)
  size = if number < 100 { 17 } else { 12 }
  "{hexagon(at, honey)}<text class='number' x='{x}' y='{y + size / 3}' font-size='{size}' font-weight='bold'>{number}</text>\n"
}

// A dot that faces the answer's first cell, and an arrow that curls the way that it runs.
fn arrow(answer: Answer) -> Html {
  Point { x, y } = point_of(answer.site.center())
  degrees = 60 * answer.placement.start
  flip = if answer.placement.is_clockwise { 1 } else { -1 }
  """
    <g class='arrow' transform='translate({x} {y}) rotate({degrees}) scale(1 {flip})'>
    <circle cx='19' r='4'/><path d='M19 0A19 19 0 0 1 -6.5 17.9' fill='none' stroke='{ink}' stroke-width='1.8'/>
    <path d='M-13.5 13.6L-3.6 13.8L-7.6 22Z'/></g>

    """
}

fn bee_cell(at: Hexagon) -> Html {
  Point { x, y } = point_of(at)
  "{hexagon(at, sealed_wax)}<g transform='translate({x} {y + 3}) rotate(-15)'>{bee()}</g>\n"
}

// A bee about 36 units long, which faces right.
pub fn bee() -> Html {
  """
    <g stroke='{ink}' stroke-width='1.2' stroke-linecap='round'>
    <ellipse cx='-5' cy='-11' rx='4.5' ry='8' transform='rotate(-25 -5 -11)' fill='#fff'/>
    <ellipse cx='2' cy='-11' rx='4.5' ry='8' transform='rotate(15 2 -11)' fill='#fff'/>
    <path d='M-13 -2L-18 0L-13 2Z'/><ellipse cx='-2' rx='12' ry='8' fill='{honey}'/>
    <path d='M-7 -6Q-9 0 -7 6M0 -6.8Q-2 0 0 6.8' fill='none' stroke-width='3.4'/>
    <circle cx='11' cy='-1' r='5'/><path d='M12 -5Q13 -10 16 -11' fill='none'/>
    <circle cx='13' cy='-2' r='1.2' fill='#fff' stroke='none'/></g>
    """
}
