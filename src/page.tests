import ./comb { Comb }
import ./proofread
import ./samples { clockwise }

fn lone_puzzle(clue: Str) -> Puzzle {
  var answer = clockwise("nectar", 0, 0, start: 0)
  answer.entry.clue = clue
  Puzzle(Comb.of([answer]) else panic("one word is a comb"))
}

test "only the key names the answer" {
  made = lone_puzzle("Sweet drink")
  expect render(made, :key, "May").contains(">NECTAR – Sweet drink<")
  expect render(made, :puzzle, "May").contains(">Sweet drink<")
  expect not render(made, :puzzle, "May").contains("NECTAR")
}

test "a clue or a title can't break the file" {
  svg = render(lone_puzzle("<b> & \u{1}"), each(Sheet.all), "</title>")
  expect svg.contains("&lt;b&gt; &amp; \u{fffd}")
  expect svg.count("</title>") == 1
}

test "the page grows to hold a long clue" {
  var page = Page { width: 800, y: 0 }
  page.add_clues(["buzz ".repeat(80), "Short"])
  expect page.y == 10 * line_height + clue_gap
  expect page.parts[1].text().contains("x='{margin + 360 + number_width}' y='{line_height}'>Short<")
}

test "the key's dot and arrow show each of the twelve placements" {
  var answer = clockwise("nectar", 0, 0, start: each(0..6))
  answer.placement.is_clockwise = each(true, false)
  made = Puzzle(Comb.of([answer]) else panic("one word is a comb"))
  expect proofread.solve("nectar A clue", render(made, :puzzle, "May"), render(made, :key, "May"))
    == ["NECTAR"]
}
