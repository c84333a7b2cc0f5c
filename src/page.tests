import random { Rng }
import unicode
import ./comb { Comb }
import ./grid { Site }
import ./legibility { expect_legible }
import ./printout { Printout }
import ./proofread
import ./ring { Placement }
import ./six
import ./samples { clockwise, puzzle_of }
import ./svg

fn lone_puzzle(clue: Str, word: Str = "nectar") -> Puzzle {
  var answer = clockwise(word, 0, 0, start: 0)
  answer.entry.clue = clue
  puzzle_of([answer])
}

// Proofreads both sheets for these answers, and returns the puzzle's.
fn proofread_puzzle(answers: [Answer], arrows: [Int] = []) -> Printout {
  made = puzzle_of(answers, arrows)
  (puzzle_svg, key_svg) = (render(made, :puzzle, "May"), render(made, :key, "May"))
  list = answers.map(answer => "{words.text_of(answer.entry.word)} {answer.entry.clue}").join("\n")
  expect proofread.solve(list, puzzle_svg, key_svg, arrows).size == answers.size
  printout.read(puzzle_svg)
}

test "only the key names the answer" {
  made = lone_puzzle("Sweet drink")
  expect render(made, :key, "May").contains(">NECTAR – Sweet drink<")
  expect render(made, :puzzle, "May").contains(">Sweet drink<")
  expect not render(made, :puzzle, "May").contains("NECTAR")
}

test "a clue or a title can't break the file" {
  svg = render(lone_puzzle("<b> & \u{1}"), each(Sheet.all), "</title>")
  expect svg.contains("&lt;b&gt; &amp; \u{fffd}")
  expect svg.count("</title>") == 1
}

test "the page grows to hold a long clue" {
  var page = Page { width: 800, y: 0 }
  page.add_clues([Clue { text: "buzz ".repeat(80) }, Clue { text: "Short" }])
  expect page.y == 10 * line_height + clue_gap
  expect page.parts[1].text().contains("x='{margin + 360 + 36}' y='{line_height}'>Short<")
}

test "the key's dot and arrow show each of the twelve placements" {
  var answer = clockwise("nectar", 0, 0, start: each(0..6))
  answer.placement.is_clockwise = each(true, false)
  _ = proofread_puzzle([answer])
}

// BANANA has two readings for each ring, and both sheets have to show the same one.
test "an arrow on the puzzle is the key's, in each of the twelve placements" {
  var answer = clockwise(each("nectar", "banana"), 0, 0, start: each(0..6))
  answer.placement.is_clockwise = each(true, false)
  expect proofread_puzzle([answer], arrows: [1]).letters().is_empty()
}

test "just the chosen answers have an arrow on the puzzle" {
  var rng = random.new(1)
  arrows: List<Int> = each([1], [4], [2, 3], [1, 2, 3, 4])
  _ = proofread_puzzle(samples.block_of_answers(4, 1, edit rng), arrows)
}

// The last has numbers of three digits. It is narrow because the model is very slow on wide blocks.
test "the page grows with the comb, and a wide one has more columns of clues" {
  set_time_limit(120s)
  (columns, rows, width, clue_columns) =
    each((6, 1, 800, 2), (7, 1, 872, 2), (11, 1, 1288, 3), (3, 34, 800, 2))
  var rng = random.new(1)
  sheet = proofread_puzzle(samples.block_of_answers(columns, rows, edit rng))
  expect sheet.image.width == F64(width)
  expect Set.of(sheet.clues().map(clue => clue.number.get("x"))).size == clue_columns
}

// O is the letter whose width `typeset` overestimates least, so these clues fill their columns.
fn expect_columns_apart(clue_count: Int, width: Int) {
  var page = Page { width }
  page.add_clues(List.filled(clue_count, Clue { text: "O".repeat(35) }))
  top = "<svg xmlns='http://www.w3.org/2000/svg' width='9' height='9' viewBox='0 0 9 9' font-size='{text_size}'>"
  marks = svg.read("{top}{page.parts.map(part => part.xml()).join("")}</svg>").marks

  // The marks come column by column.
  var column_end = F64(margin), text_end = column_end, last_number_end = 0.0
  for mark in marks {
    bounds = mark.bounds()
    if mark.get("class") == "clue-number" {
      if bounds.right > last_number_end + 1.0 { column_end = text_end }
      last_number_end = bounds.right
      expect bounds.left > column_end
    }

    text_end = max(text_end, bounds.right)
  }
}

test "a clue number of four digits doesn't run into the column before it" {
  expect_columns_apart(clue_count: 1000, width: 1488)
}

test "the columns stay apart, however many digits their numbers have" {
  set_time_limit(120s)
  expect_columns_apart(clue_count: each(9, 99, 999, 1000, 10_000), width: each(800, 1130, 1488))
}

fn expect_room_for(title: Str, clue: Str) {
  for sheet in Sheet.all {
    expect_legible(printout.read(render(lone_puzzle(clue), sheet, title)))
  }
}

test "an empty, long or unbroken title or clue stays in its place" {
  text =
    each("", " ", "May\nJune", "Bumbling honeybees ".repeat(12), "W".repeat(90), "蜂".repeat(90))
  expect_room_for(text, "Drink")
  expect_room_for("May", "A {text}")
}

test "any title and clue stay in their places" (title: Text, clue: Text) {
  expect_room_for(title, words.parse_list("nectar A {unicode.words(clue).join(" ")}")[0].clue)
}

table Alphabet | letter: Str | is_right_to_left: Bool {
  latin        | "b"         | false
  greek        | "β"         | false
  han          | "蜂"        | false
  hebrew       | "\u{5d3}"   | true
  arabic       | "\u{646}"   | true
  thaana       | "\u{789}"   | true
  adlam        | "\u{1e900}" | true
}

// What may come before a text's first letter. The last three are an Arabic digit, a Hebrew mark of
// punctuation and a letter that can't be seen.
table Opening  | text: Str {
  nothing      | ""
  quote        | "\""
  bracket      | "(…) "
  number       | "12 "
  arabic_digit | "\u{663} "
  geresh       | "\u{5f3}"
  filler       | "\u{3164}"
}

// Its first word is in one alphabet, and up to three lines of others are in another.
data Sample { opening: Opening, first: Alphabet, rest: Alphabet, more_words: MoreWords }
type MoreWords = Int where 0 <= it <= 15

fn Sample.text(self) -> Text {
  "{@opening.text}{@first.letter.repeat(3)}{" {@rest.letter.repeat(3)}".repeat(@more_words)}?"
}

test "every line of a title or a clue runs the way that the text's first letter does" (
  title: Sample,
  clue: Sample,
  answer: Alphabet,
  kind: Sheet,
) {
  sheet =
    printout.read(render(lone_puzzle(clue.text(), answer.letter.repeat(6)), kind, title.text()))
  expect_legible(sheet)
  for mark in sheet.image.marks {
    is_title = mark.get("font-size") == "{title_size}"
    expect mark.is_right_to_left()
      == ((is_title and title.first.is_right_to_left)
        or (mark.get("class") == "clue" and clue.first.is_right_to_left))
  }

  expect sheet.clues()[0].text().ends_with(clue.text())
}

// A number runs on with the letters before it, so "NECTAR – 12" would be set as one piece, with the
// 12 at the far right. U+200F is a right-to-left letter that can't be seen.
test "in the key, a right-to-left clue's opening number isn't carried off by its answer" {
  clue = "12 \u{5d3}\u{5d1}\u{5e9}"
  expect printout.read(render(lone_puzzle(clue), :key, "May")).clues()[0].text()
    == "NECTAR – \u{200f}{clue}"
}

test "a long title is printed whole" {
  title = "Bumbling honeybees ".repeat(5).trim()
  sheet = printout.read(render(lone_puzzle("Drink"), each(Sheet.all), title))
  lines = sheet.outside.filter(mark => mark.get("font-size") == "{title_size}")
  expect lines.size > 1 and lines.map(line => line.text).join(" ") == title
}

test "the note says whether there's no starter, one or several" {
  (text, given, opening) = each(
    ("zzzzzz", 0, "You need no starter"),
    ("banana", 1, "One letter is given"),
    ("nectar", 2, "With the 2 letters"),
  )

  sheet = proofread_puzzle([clockwise(text, 0, 0, start: 0)])
  expect sheet.letters().size == given and sheet.notes()[2].starts_with(opening)
}

// How many hexagons are sealed when these answers are left out of a block of nine.
fn sealed_without(missing: [Site]) -> Int {
  var rng = random.new(1)
  block = samples.block_of_answers(3, 3, edit rng)
  sheet = proofread_puzzle(block.filter(answer => not missing.has(answer.site)))
  numbers = sheet.numbered()
  sheet.tiles.count(tile => not numbers.any(number => number == tile or number.touches(tile)))
}

test "a hole and an inlet are drawn, and can't be taken for cells" {
  (middle, edge) = (Site { column: 1, row: 1 }, Site { column: 1, row: 0 })
  expect sealed_without([]) == 0
  expect sealed_without([middle]) == 1
  expect sealed_without([middle, edge]) == 3  // two numbers, and the cell between them
}

test "whatever is missing from inside a comb, no hole is left blank" (seed: u32) {
  var rng = random.new(seed)
  answers = samples.block_of_answers(6, 5, edit rng).filter(answer => {
    Site { column, row } = answer.site
    is_on_rim = row is 0 | 4 or column + row / 2 is 0 | 5
    is_on_rim or rng.chance(0.3)
  })

  filled = Comb.of(answers) else return
  expect_legible(printout.read(render(Puzzle(filled), :puzzle, "May")))
}

// Its shape and its clues are always the same, and its letters and placements are random.
fn random_puzzle(edit rng: Rng) -> Puzzle {
  var answers = samples.block_of_answers(3, 2, edit rng)
  for edit answer in answers {
    (start, is_clockwise, letters) = (rng.below(6), rng.chance(0.5), answer.ring())
    answer.placement = Placement { start, is_clockwise }
    answer.entry.word = six.of(at => letters[(start + if is_clockwise { at } else { 5 * at }) % 6])
    answer.entry.clue = "A clue"
  }

  puzzle_of(answers)
}

test "with no starters, the puzzle's file is the same whatever its answers are" (seed: u32) {
  var rng = random.new(seed)
  (first, second) = (random_puzzle(edit rng), random_puzzle(edit rng))
  if first.starters.is_empty() and second.starters.is_empty() {
    expect render(first, :puzzle, "May") == render(second, :puzzle, "May")
    expect render(first, :key, "May") != render(second, :key, "May")
  }
}

test "an arrow gives away nothing but where its own answer begins and how it runs" (seed: u32) {
  var rng = random.new(seed)
  (first, second) = (random_puzzle(edit rng).comb, random_puzzle(edit rng).comb)
  var arrows = puzzle.Arrows()
  for at, answer in first.answers {
    if answer.placement == second.answers[at].placement { arrows.add(at + 1) }
  }

  (one, other) = (Puzzle(first, arrows), Puzzle(second, arrows))
  if one.starters.is_empty() and other.starters.is_empty() {
    expect render(one, :puzzle, "May") == render(other, :puzzle, "May")
  }
}
