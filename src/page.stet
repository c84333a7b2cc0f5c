// Lays out a whole sheet: the title, how to read it, the comb and the clues.
import markup
import unicode
import ./comb { Answer }
import ./drawing { Sheet, ink }
import ./puzzle { Puzzle }
import ./spelling
import ./typeset
import ./words

const smallest_width = 800
const margin = 40
const smallest_column = 350
const title_size = 32
const text_size = 15
const line_height = 20
const clue_gap = 6
const right_to_left_mark = "\u{200f}"

// The sheet so far. `y` is how far down it's filled.
type Page { width: Int, y: Int = margin, parts: List<Html> = [] }

// Each column is an attribute of a line's <text>, which is left out if it's none. `left_anchor`
// puts the line's left edge at its `x`.
table Direction | attribute: Literal? | left_anchor: Literal? {
  left_to_right | none                | none
  right_to_left | "rtl"               | "end"
}

fn direction_of(text: Str) -> Direction {
  if typeset.is_right_to_left(text) { :right_to_left } else { :left_to_right }
}

// A clue as it's printed. In the key, the answer that comes before it doesn't decide its direction.
data Clue { text: Text, direction: Direction = :left_to_right }

// A clue that's been broken into lines, to fit its column.
data WrappedClue { lines: List<Text>, direction: Direction }

fn Clue.wrapped(self, width: Int) -> WrappedClue {
  WrappedClue { lines: typeset.lines(@text, width, text_size), direction: @direction }
}

fn WrappedClue.height(self) -> Int { @lines.size * line_height + clue_gap }

pub fn render(made: Puzzle, sheet: Sheet, title: Str) -> Text {
  // What's proved of `draw_comb` holds for this page, since it draws this puzzle and this sheet.
  claim drawing.draw_comb called
  claim before drawing.draw_comb(drawn, drawn_sheet) { drawn == made and drawn_sheet == sheet }

  picture = drawing.draw_comb(made, sheet)
  var page = Page { width: max(smallest_width, picture.width + 2 * margin) }
  page.add_title(title)
  page.add_note(note(made, sheet))
  page.add_picture(picture)
  page.add_clues(made.comb.answers.map(answer => clue_for(answer, sheet)))

  (width, height) = (page.width, page.y + margin)
  svg: Html = """
    <svg xmlns='http://www.w3.org/2000/svg' width='{width}' height='{height}' viewBox='0 0 {width} {height}' font-family='Arial, Helvetica, sans-serif' font-size='{text_size}' fill='{ink}'>
    <title>{title}</title>
    <rect width='{width}' height='{height}' fill='#fff'/>
    {page.parts}</svg>

    """
  svg.xml()
}

fn note(made: Puzzle, sheet: Sheet) -> Text {
  if sheet is :key {
    return "Solution\nEach answer begins in the cell beside its dot, and follows the arrow."
  }

  starters = match made.starters.size {
    0 => "You need no starter letters: the answers fit in just one way."
    1 => "One letter is given, and with it the answers fit in just one way."
    else => "With the {made.starters.size} letters given, the answers fit in just one way."
  }

  arrows = if made.arrows.is_empty() {
    ""
  } else {
    "An answer with an arrow begins in the cell beside its dot, and follows the arrow.\n"
  }

  accents = if made.comb.answers.any(answer => answer.entry.word.any(spelling.has_accent)) {
    "Keep the accents: a letter with an accent is a different letter.\n"
  } else {
    ""
  }

  "Write each six-letter answer in the six cells around its number.\n"
    + "It may begin in any of them, and run clockwise or counterclockwise.\n"
    + arrows
    + accents
    + starters
}

fn clue_for(answer: Answer, sheet: Sheet) -> Clue {
  clue = answer.entry.clue
  direction = direction_of(clue)
  if sheet is :puzzle { return Clue { text: clue, direction } }

  // A number that opens the clue would otherwise run on with a left-to-right answer.
  opens_with_letter = clue.chars.first() is some(first) and unicode.is_letter(first)
  mark = if direction is :right_to_left and not opens_with_letter { right_to_left_mark } else { "" }
  Clue { text: "{words.text_of(answer.entry.word)} – {mark}{clue}", direction }
}

fn Page.add_title(edit self, title: Str) {
  right = @width - margin - 30
  bee = drawing.bee()
  @parts.push(
    "<g transform='translate({margin + 30} {@y + 26}) scale(1.4) rotate(-12)'>{bee}</g>\n"
  )
  @parts.push("<g transform='translate({right} {@y + 26}) scale(-1.4 1.4) rotate(-12)'>{bee}</g>\n")

  direction = direction_of(title)

  // Bold letters are wider than the ones that `typeset` measures.
  for line in typeset.lines(title, @width - 2 * margin - 130, title_size + 2) {
    @y += title_size
    @parts.push(
      "<text x='{@width / 2}' y='{@y}' text-anchor='middle' font-size='{title_size}' font-weight='bold' direction='{direction.attribute}'>{line}</text>\n"
    )
    @y += 8
  }
}

fn Page.add_note(edit self, text: Str) {
  @y += 4
  for line in text.lines() {
    @y += line_height
    @parts.push(
      "<text x='{@width / 2}' y='{@y}' text-anchor='middle' font-style='italic'>{line}</text>\n"
    )
  }
}

fn Page.add_picture(edit self, picture: drawing.Drawing) {
  @y += 20
  @parts.push("<g transform='translate({(@width - picture.width) / 2} {@y})'>{picture.svg}</g>\n")
  @y += picture.height + 14
}

// Fills columns of about the same height, and keeps each clue's lines together.
fn Page.add_clues(edit self, clues: [Clue]) {
  columns = (@width - 2 * margin) / smallest_column
  column_width = (@width - 2 * margin) / columns
  number_width = room_for_numbers(clues.size)
  wrapped = clues.map(clue => clue.wrapped(column_width - number_width))
  column_height = wrapped.sum(clue => clue.height()).ceil_div(columns)

  top = @y
  var left = margin, filled = 0
  for at, clue in wrapped {
    if filled >= column_height {
      left += column_width
      filled = 0
    }

    (x, y) = (left + number_width, top + filled + line_height)
    @parts.push(clue_lines(at + 1, clue, x, y))
    filled += clue.height()
    @y = max(@y, top + filled)
  }
}

// Room for at least three digits, and a gap after them.
fn room_for_numbers(largest: Int) -> Int { 9 * max("{largest}".size, 3) + 9 }

// Each line has its left edge at `x`, whichever way it runs.
fn clue_lines(number: Int, clue: WrappedClue, x: Int, y: Int) -> Html {
  var svg: Html = "<text class='clue-number' x='{x - 8}' y='{y}' text-anchor='end' font-weight='bold'>{number}</text>\n"
  for row, line in clue.lines {
    svg.add(
      "<text class='clue' x='{x}' y='{y + row * line_height}' direction='{clue.direction.attribute}' text-anchor='{clue.direction.left_anchor}'>{line}</text>\n"
    )
  }

  svg
}
