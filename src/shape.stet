// The outline of a regular comb, written as the number of answers in each row, such as 3,4,3.
import ./grid { Site }

pub type Shape { rows: List<i32> } where not rows.is_empty() and rows.all(length => length >= 1)

Shape is Shown {
  fn text(self) -> Text { @rows.map(length => "{length}").join(",") }
}

pub Shape is FromText {
  misfit = "must be the number of answers in each row, such as 3,4,3"

  fn read(text: Str) -> Shape? {
    var rows = List<i32>()
    for part in text.split(',') {
      length = try i32.of(try part.trim().parse_digits(10))
      if length == 0 { return none }
      rows.push(length)
    }

    Shape { rows }
  }
}

pub fn Shape.size(self) -> Int { @rows.sum(length => Int(length)) }

// Each row is centered under the first, or sits half a step to the left if the grid demands it.
pub fn Shape.sites(self) -> List<Site> {
  var sites = List<Site>()
  for row, length in @rows {
    first = (Int(@rows[0]) - length - row).floor_div(2)
    for column in first..first + length { sites.push(Site { column: i32(column), row: i32(row) }) }
  }

  sites
}
