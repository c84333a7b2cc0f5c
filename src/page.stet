// Lays out a whole sheet: the title, how to read it, the comb and the clues.
import markup
import unicode
import ./comb { Answer }
import ./drawing { Sheet, ink }
import ./puzzle { Puzzle }
import ./spelling
import ./typeset
import ./words

const smallest_width = 800
const margin = 40
const smallest_column = 350
const title_size = 32
const text_size = 15
const line_height = 20
const clue_gap = 6
const right_to_left_mark = "\u{200f}"

// The sheet so far. `y` is how far down it's filled.
type Page { width: Int, y: Int = margin, parts: List<Html> = [] }

// A clue as it's printed. In the key, the answer that comes before it doesn't decide its direction.
data Clue { text: Text, is_right_to_left: Bool = false }

pub fn render(made: Puzzle, sheet: Sheet, title: Str) -> Text {
  // What's proved of `draw_comb` holds for this page, since it draws this puzzle and this sheet.
  claim drawing.draw_comb called
  claim before drawing.draw_comb(drawn, drawn_sheet) { drawn == made and drawn_sheet == sheet }

  picture = drawing.draw_comb(made, sheet)
  var page = Page { width: max(smallest_width, picture.width + 2 * margin) }
  page.add_title(title)
  page.add_note(note(made, sheet))
  page.add_picture(picture)
  page.add_clues(made.comb.answers.map(answer => clue_for(answer, sheet)))

  (width, height) = (page.width, page.y + margin)
  svg: Html = """
    <svg xmlns='http://www.w3.org/2000/svg' width='{width}' height='{height}' viewBox='0 0 {width} {height}' font-family='Arial, Helvetica, sans-serif' font-size='{text_size}' fill='{ink}'>
    <title>{title}</title>
    <rect width='{width}' height='{height}' fill='#fff'/>
    {page.parts}</svg>

    """
  svg.xml()
}

fn note(made: Puzzle, sheet: Sheet) -> Text {
  if sheet is :key {
    return "Solution\nEach answer begins in the cell beside its dot, and follows the arrow."
  }

  starters = match made.starters.size {
    0 => "You need no starter letters: the answers fit in just one way."
    1 => "One letter is given, and with it the answers fit in just one way."
    else => "With the {made.starters.size} letters given, the answers fit in just one way."
  }

  arrows = if made.arrows.is_empty() {
    ""
  } else {
    "An answer with an arrow begins in the cell beside its dot, and follows the arrow.\n"
  }

  accents = if made.comb.answers.any(answer => answer.entry.word.any(spelling.has_accent)) {
    "Keep the accents: a letter with an accent is a different letter.\n"
  } else {
    ""
  }

  "Write each six-letter answer in the six cells around its number.\n"
    + "It may begin in any of them, and run clockwise or counterclockwise.\n"
    + arrows
    + accents
    + starters
}

fn clue_for(answer: Answer, sheet: Sheet) -> Clue {
  clue = answer.entry.clue
  is_right_to_left = typeset.is_right_to_left(clue)
  if sheet is :puzzle { return Clue { text: clue, is_right_to_left } }

  // A number that opens the clue would otherwise run on with a left-to-right answer.
  opens_with_letter = clue.chars.first() is some(first) and unicode.is_letter(first)
  mark = if is_right_to_left and not opens_with_letter { right_to_left_mark } else { "" }
  Clue { text: "{words.text_of(answer.entry.word)} – {mark}{clue}", is_right_to_left }
}

fn Page.add_title(edit self, title: Str) {
  right = @width - margin - 30
  bee = drawing.bee()
  @parts.push(
    "<g transform='translate({margin + 30} {@y + 26}) scale(1.4) rotate(-12)'>{bee}</g>\n"
  )
  @parts.push("<g transform='translate({right} {@y + 26}) scale(-1.4 1.4) rotate(-12)'>{bee}</g>\n")

  // An attribute that's none is left out.
  direction: Literal? = if typeset.is_right_to_left(title) { "rtl" } else { none }

  // Bold letters are wider than the ones that `typeset` measures.
  for line in typeset.lines(title, @width - 2 * margin - 130, title_size + 2) {
    @y += title_size
    @parts.push(
      "<text x='{@width / 2}' y='{@y}' text-anchor='middle' font-size='{title_size}' font-weight='bold' direction='{direction}'>{line}</text>\n"
    )
    @y += 8
  }
}

fn Page.add_note(edit self, text: Str) {
  @y += 4
  for line in text.lines() {
    @y += line_height
    @parts.push(
      "<text x='{@width / 2}' y='{@y}' text-anchor='middle' font-style='italic'>{line}</text>\n"
    )
  }
}

fn Page.add_picture(edit self, picture: drawing.Drawing) {
  @y += 20
  @parts.push("<g transform='translate({(@width - picture.width) / 2} {@y})'>{picture.svg}</g>\n")
  @y += picture.height + 14
}

// Fills columns of about the same height, and keeps each clue's lines together.
fn Page.add_clues(edit self, clues: [Clue]) {
  columns = (@width - 2 * margin) / smallest_column
  column_width = (@width - 2 * margin) / columns
  number_width = room_for_numbers(clues.size)
  wrapped = clues.map(clue => typeset.lines(clue.text, column_width - number_width, text_size))
  column_height = wrapped.sum(lines => height_of(lines)).ceil_div(columns)

  top = @y
  var left = margin, filled = 0
  for at, lines in wrapped {
    if filled >= column_height {
      left += column_width
      filled = 0
    }

    (x, y) = (left + number_width, top + filled + line_height)
    @parts.push(clue_lines(at + 1, lines, clues[at].is_right_to_left, x, y))
    filled += height_of(lines)
    @y = max(@y, top + filled)
  }
}

// Room for at least three digits, and a gap after them.
fn room_for_numbers(largest: Int) -> Int { 9 * max("{largest}".size, 3) + 9 }

fn height_of(lines: [Text]) -> Int { lines.size * line_height + clue_gap }

// Each line has its left edge at `x`. One that runs from right to left ends there.
fn clue_lines(number: Int, lines: [Text], is_right_to_left: Bool, x: Int, y: Int) -> Html {
  var svg: Html = "<text class='clue-number' x='{x - 8}' y='{y}' text-anchor='end' font-weight='bold'>{number}</text>\n"
  for row, line in lines {
    baseline = y + row * line_height
    if is_right_to_left {
      svg.add(
        "<text class='clue' x='{x}' y='{baseline}' direction='rtl' text-anchor='end'>{line}</text>\n"
      )
    } else {
      svg.add("<text class='clue' x='{x}' y='{baseline}'>{line}</text>\n")
    }
  }

  svg
}
