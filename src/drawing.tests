import ./grid { Site }
import ./samples { clockwise, puzzle_of }

fn drawn(answers: [Answer], sheet: Sheet) -> Text { draw_comb(puzzle_of(answers), sheet).svg.xml() }

test "a shared cell is drawn once, and the puzzle shows only its starters" {
  pair = [clockwise("nectar", 0, 0, start: 0), clockwise("pollen", 1, 0, start: 4)]
  expect drawn(pair, each(Sheet.all)).count("<polygon") == 11 + 2
  expect drawn(pair, :key).count("class='letter'") == 11
  expect drawn(pair, :puzzle).count("class='letter'") == 2
  expect not drawn(pair, :puzzle).contains("arrow")
}

test "the drawing has room for its cells" {
  lone = puzzle_of([clockwise("nectar", -3, 5, start: 0)])
  expect draw_comb(lone, :puzzle) is Drawing { width: 168, height: 162, .. }
}

fn gaps_among(sites: [Site]) -> List<Hexagon> {
  gaps(Set.of(sites.flat_map(site => site.cells().map(cell => cell) + [site.center()])))
}

test "holes and inlets are sealed, and a solid comb has none" {
  (left, right) = (Site { column: 0, row: 0 }, Site { column: 1, row: 0 })
  around = left.neighbors()
  expect gaps_among(around) == [left.center()]
  expect Set.of(gaps_among(around[1..])) == Set.of([left.center(), left.cell(0)])
  expect gaps_among(around[..] + [left]).is_empty()

  around_both = (around[..] + right.neighbors()[..]).filter(site => site != left and site != right)
  expect Set.of(gaps_among(around_both)) == Set.of([left.center(), left.cell(0), right.center()])
}

// Each of its hexagons touches no more than three of the comb's.
test "a hole of seven numbers is sealed" {
  hole = [Site { column: 0, row: 0 }] + Site { column: 0, row: 0 }.neighbors()[..]
  around = hole.flat_map(site => copy site.neighbors()[..]).filter(site => not hole.has(site))
  expect gaps_among(around).size == 19
}
