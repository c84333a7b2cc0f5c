import ./comb { Comb }
import ./samples { clockwise }

fn drawn(answers: [Answer], sheet: Sheet) -> Text {
  draw_comb(Puzzle(Comb.of(answers) else panic("the test's answers agree")), sheet).svg.xml()
}

test "a shared cell is drawn once, and the puzzle shows only its starters" {
  pair = [clockwise("nectar", 0, 0, start: 0), clockwise("pollen", 1, 0, start: 4)]
  expect drawn(pair, each(Sheet.all)).count("<polygon") == 11 + 2
  expect drawn(pair, :key).count("class='letter'") == 11
  expect drawn(pair, :puzzle).count("class='letter'") == 2
  expect not drawn(pair, :puzzle).contains("arrow")
}

test "the drawing has room for its cells" {
  lone = Puzzle(Comb.of([clockwise("nectar", -3, 5, start: 0)]) else panic("one word is a comb"))
  expect draw_comb(lone, :puzzle) is Drawing { width: 168, height: 162, .. }
}

test "an empty site is a hole only if it's closed on all six sides" {
  middle = Site { column: 0, row: 0 }
  around = middle.neighbors().map(site => clockwise("nectar", site.column, site.row, start: 0))
  expect holes(around) == [middle]
  expect holes(around[1..]).is_empty()
  expect holes(around + [clockwise("nectar", 0, 0, start: 0)]).is_empty()
}
