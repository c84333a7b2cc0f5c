test "the cells go clockwise from the right" {
  expect Site { column: 1, row: 1 }.cells().map(cell => (cell.x, cell.y))
    == [(8, 2), (7, 3), (5, 3), (4, 2), (5, 1), (7, 1)]
}

test "a site shares one cell with each of its six neighbors, and none with any other site" {
  site = Site { column: each(-1, 0), row: each(-1, 0) }
  for column in -4..=4 {
    for row in -4..=4 {
      other = Site { column: i32(column), row: i32(row) }
      if other == site { continue }
      for side in 0..6 {
        expect other.cells().has(site.cell(side)) == (site.neighbor(side) == other)
      }
    }
  }
}
